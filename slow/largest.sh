#!/bin/sh
# The load test on the largest facade, which takes about two minutes. Run it with slow/run.sh.
set -e
"$(dirname "$0")/../test/load.py" 5000
