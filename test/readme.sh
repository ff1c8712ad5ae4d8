#!/bin/sh
# Runs each example in README.md, and expects it to print what its comments say.
set -eu

mkdir -p tmp
folder=$(mktemp -d tmp/readme.XXXXXX)
trap 'rm -r "$folder"' EXIT

# Inside the package, it's imported without a scope.
awk -v folder="$folder" '
  /^```stet/ { file = folder "/example" ++count ".stet"; next }
  /^```/ { file = "" }
  file { sub("geometry/polyhedra", "polyhedra"); print > file }
' README.md

for example in "$folder"/example*.stet; do
  sed -n 's|.*Console\.print(.*)  // ||p' "$example" > "$folder/expected"
  stet run "$example" > "$folder/printed"
  diff "$folder/expected" "$folder/printed"
done
