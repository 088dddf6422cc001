#!/bin/sh
# Plans the largest day that's allowed, from requests and from orders, and reads the largest
# schedule, each on a new database. They take over a minute, so they aren't in test/. Run
# `stet build` first.
set -eu
top=$(cd "$(dirname "$0")/.." && pwd)
work=$(mktemp -d)
trap 'rm -rf "$work"' EXIT
cd "$work"
for script in largest_day largest_orders largest_schedule; do
  PROGRAM=$top/tmp/main PORT=${PORT:-8391} DATA=$work/$script \
    "$top/kit/bin/with-database" "$top/test/$script.py" 24
done
