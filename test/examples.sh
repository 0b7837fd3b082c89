#!/bin/sh
# Runs each example in README.md, and compares what it prints with the block that follows it.
set -eu
mkdir -p tmp
folder=$(mktemp -d tmp/examples_XXXXXX)
trap 'rm -r "$folder"' EXIT

awk -v folder="$folder" '
  $0 == "```stet" { file = folder "/example" ++count ".stet"; next }
  $0 == "```text" { file = folder "/example" count ".txt"; next }
  $0 == "```" { file = "" }
  file { sub("import local/", "import "); print > file }
' README.md

for example in "$folder"/*.stet; do
  stet run "$example" > "$folder/printed"
  diff "${example%.stet}.txt" "$folder/printed"
done
