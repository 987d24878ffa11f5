#!/bin/sh
# The load test on the largest facade, which takes about two minutes. Run it in an empty folder, with
# the built server's path in PROGRAM and a free port in PORT.
set -e
"$(dirname "$0")/../test/load.py" 5000
