<!doctype html>
<html lang="en">
<head>
  <meta charset="utf-8">
  <meta name="viewport" content="width=device-width, initial-scale=1">
  <meta name="color-scheme" content="dark">
  <meta name="description" content="A logic puzzle on a flat model of ice. Give every oxygen two hydrogens, and watch the sheet freeze.">
  <link rel="icon" href="/icon.svg">
  <title>A Sheet of Square Ice</title>
  %SCRIPTS%
  %STYLES%
</head>
<body></body>
</html>
