#!/bin/sh
# Runs the named scripts, or all those here, which take too long for the gate. Run `stet build` first.
set -e
export PROGRAM="${PROGRAM:-$PWD/tmp/main}" PORT="${PORT:-7300}"
[ $# -gt 0 ] || set -- slow/*.stet
scratch=$(mktemp -d)
trap 'rm -rf "$scratch"' EXIT
for script in "$@"; do
  folder=$(mktemp -d "$scratch/XXXXXX")
  stet build "$script" -o "$folder/script"
  (cd "$folder" && ./script)
  echo "$script passed"
done
