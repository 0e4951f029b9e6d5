#!/bin/sh
# Tests the built program, $PROGRAM. It runs in an empty folder.
set -eu

mkdir lab
cp "$(dirname "$0")/../example/site.json" lab/
"$PROGRAM" check lab | grep -q 'has 5 vessels'
