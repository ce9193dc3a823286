const recorded: Str = embed "recorded.txt"

fn recorded_for(name: SheetName) -> Text {
  lines = recorded.lines().filter(line => line.starts_with("{name.level.name}-"))
  prints = lines.flat_map(line => line.words().list()[1..].map(word => Text(word)))
  expect prints.size == 999
  prints[name.number - 1]
}

// test/every_name.sh checks all of them. These few give an earlier warning.
test "the numbered sheets haven't changed" {
  name = SheetName { level: each(Level.all), number: each(1, 7, 12, 501, 999) }
  expect fingerprint(generate(name)) == recorded_for(name)
}
