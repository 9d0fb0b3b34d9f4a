#!/bin/sh
# Tests the output and exit codes of the built program, $PROGRAM. It runs in an empty folder.
set -eu

printf 'func @f0() -> int\n  ret 0\n' > in
"$PROGRAM" convert in | diff in -
