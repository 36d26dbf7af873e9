#!/bin/sh
# Uses the library from another project, as README.md says to. It runs in an empty folder.
set -eu

project=$(cd "$(dirname "$0")/.." && pwd)

stet new planner tool empty
cd planner
stet add "$project/src/wedding" local/wedding
