#!/bin/sh
# Tries each command of the built program, $PROGRAM, on real files. It runs in an empty folder.
set -eu

"$PROGRAM" create f
"$PROGRAM" stats f | grep -qx 'names: 0'
