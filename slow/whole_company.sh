#!/bin/sh
# Runs test/large_company.py with all of its services, which takes over a minute.
set -e
cd "$(dirname "$0")/.."
stet build
export PORT="${PORT:-8095}"
PROGRAM="$PWD/tmp/main" URL="http://127.0.0.1:$PORT" exec test/large_company.py --whole
