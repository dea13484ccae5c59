#!/bin/sh
# Runs the scripts in this folder, which take too much time or memory for the gate, as
# `stet test --scripts` would. Run it from the project's top, after `stet build`.
set -e
top=$PWD
export PROGRAM="$top/tmp/main" PYTHONPATH="$top/test" PORT="${PORT:-8091}"
export URL="http://127.0.0.1:$PORT"
scratch=$(mktemp -d)
trap 'rm -rf "$scratch"' EXIT
for script in "$top"/slow/*.py; do
  (cd "$(mktemp -d -p "$scratch")" && DATA=data "$script")
done
