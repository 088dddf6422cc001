#!/bin/sh
# Plans the largest day that's allowed, on a new database. It takes over a minute, so it isn't in
# test/. Run `stet build` first.
set -eu
top=$(cd "$(dirname "$0")/.." && pwd)
work=$(mktemp -d)
trap 'rm -rf "$work"' EXIT
cd "$work"
PROGRAM=$top/tmp/main PORT=${PORT:-8391} DATA=$work/data \
  "$top/kit/bin/with-database" "$top/test/largest_day.py" 24
