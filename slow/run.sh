#!/bin/sh
# slow/run.sh [SCRIPT [ARGUMENT...]]
#
# Builds the server, and runs one script of this folder on it, or else all of them. Each starts in an
# empty folder, as those in test/ do. The server listens on PORT, which is 7000 unless it's set.
set -e
slow=$(cd "$(dirname "$0")" && pwd)
(cd "$slow/.." && stet build)
export PROGRAM="$slow/../tmp/main" PORT="${PORT:-7000}"
scratch=$(mktemp -d)
trap 'rm -rf "$scratch"' EXIT

run() {
  name=$(basename "$1")
  shift
  mkdir "$scratch/$name"
  (cd "$scratch/$name" && "$slow/$name" "$@")
  echo "slow/$name passed"
}

if [ $# -gt 0 ]; then
  run "$@"
else
  for script in "$slow"/*.py "$slow"/largest.sh; do run "$script"; done
fi
