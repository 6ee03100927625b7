#!/bin/sh
# Runs the scripts in this folder, which take too long for the gate. Start it at the project's top.
set -e
stet build
export PROGRAM="$PWD/tmp/main" PORT="${PORT:-18080}"
export URL="http://127.0.0.1:$PORT"
for script in slow/*.stet; do
  folder=$(mktemp -d)
  stet build "$script" --dev -o "$folder/script"
  (cd "$folder" && ./script)
  rm -r "$folder"
  echo "$script passed"
done
