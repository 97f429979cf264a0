#!/bin/sh
# Runs test/large.py with 100 full collections, and so 3,000 live runs. Run `stet build` first.
top=$(cd "$(dirname "$0")/.." && pwd)
folder=$(mktemp -d) || exit
trap 'rm -rf "$folder"' EXIT
cd "$folder" && COLLECTIONS=100 PROGRAM="$top/tmp/main" PORT="${PORT:-8099}" "$top/test/large.py"
