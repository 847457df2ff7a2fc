#!/bin/sh
# Times large towns on an optimized build, as a user would run them.
set -e
stet build bench/deadline/main.stet -o tmp/deadline
tmp/deadline
