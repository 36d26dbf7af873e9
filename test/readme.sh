#!/bin/sh
# Runs each example of the command in README.md, as it's shown. It runs in an empty folder.
set -eu

project=$(cd "$(dirname "$0")/.." && pwd)

mkdir examples tmp
cp "$project"/examples/*.json examples/
ln -s "$PROGRAM" tmp/wedding

# Each line that begins with "$ " goes in N.command, and the rest of its block in N.shown.
awk '
  /^```/ { shown = "" }
  shown { print > shown }
  /^\$ / { n++; print substr($0, 3) > (n ".command"); shown = n ".shown" }
' "$project/README.md"

for command in *.command; do
  shown=${command%.command}.shown
  sh "$command" > printed

  # An example that begins with "..." shows just the last lines.
  if [ "$(head -n 1 "$shown")" = ... ]; then
    sed 1d "$shown" > ending
    tail -n "$(grep -c '' ending)" printed | diff ending -
  else
    diff "$shown" printed
  fi
done
