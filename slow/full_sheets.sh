#!/bin/sh
# Amends and cancels the largest project on sheets that are nearly full. Run `stet build` first.
set -e
top=$(cd "$(dirname "$0")/.." && pwd)
work=$(mktemp -d)
trap 'rm -rf "$work"' EXIT
cd "$work"
PROGRAM="$top/tmp/main" PORT="${PORT:-7400}" "$top/test/revised.py" 5
