#!/bin/sh
# Tries the built program, $PROGRAM, on real files. It runs in an empty folder.
set -eu
cp "$(dirname "$0")"/../example/* .

"$PROGRAM" create shop shop.schema
"$PROGRAM" schema shop | diff shop.schema -
