#!/bin/sh
# Uses the library from another project, as README.md says to. It runs in an empty folder.
set -eu

project=$(cd "$(dirname "$0")/.." && pwd)

stet new planner tool empty
cd planner
stet add "$project/src/wedding" local/wedding

# The program in README.md works for someone who has only what the package makes public.
cp "$project/examples/garden.json" src/
awk '/^```/ { is_code = ($0 == "```stet"); next } is_code' "$project/README.md" > src/main.stet
stet run src/main.stet > printed
diff - printed <<'END'
10 minutes are free
half an hour makes it 23600.00
a long dinner makes it 23660.00
it has 0 more minutes to spare
no cuts are advised
END
