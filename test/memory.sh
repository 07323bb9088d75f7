#!/bin/sh
# Holds each of memory/main.stet's plans to README.md's figures for memory. A script in Stet
# wouldn't get the optimized build that those figures are for, so this makes one.
set -eu

work=$(mktemp -d)
trap 'rm -rf "$work"' EXIT
stet build memory/main.stet -o "$work/memory"

count=$("$work/memory")
failed=0
for number in $(seq 0 $((count - 1))); do
  printf '%s: ' "$number"
  "$work/memory" "$number" || failed=$((failed + 1))
done

echo "$failed of $count plans failed"
[ "$failed" -eq 0 ]
