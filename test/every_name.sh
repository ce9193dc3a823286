#!/bin/sh
# Generates all 3,996 sheets, and fails if one isn't the sheet that its name has always given. It
# builds the program itself, since an optimized build is several times as fast.
set -e
folder=$(mktemp -d)
trap 'rm -rf "$folder"' EXIT
stet build fingerprints/fingerprints.stet -o "$folder/fingerprints"
"$folder/fingerprints" > "$folder/printed.txt"
diff fingerprints/recorded.txt "$folder/printed.txt"
