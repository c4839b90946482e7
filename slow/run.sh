#!/bin/sh
# Runs the checks in this folder, which take too long for the gate.
set -e
cd "$(dirname "$0")/.."
stet build
SITE=site/tmp/site python3 test/in_chromium.py slow
