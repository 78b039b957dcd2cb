#!/bin/sh
# Tests the built program's command line.
set -eu

echo '{"hosts": [], "services": []}' > fleet.json
"$PROGRAM" check fleet.json | grep -q 'is valid'
"$PROGRAM" --help | grep -q usage

code=0
"$PROGRAM" check missing.json 2> err || code=$?
test "$code" = 2
grep -q 'no such file' err
