#!/bin/sh
# Starts the built program, PROGRAM, with arguments. Help ends the whole process, so main.tests
# couldn't see its exit code.
set -ex

"$PROGRAM" --help > help
grep -Fx "usage: quantum-golf" help
grep -Fx "Mini golf in which the ball is a quantum wave." help

code=0
"$PROGRAM" x 2> errors || code=$?
test "$code" = 2
grep -F "it doesn't take any operands" errors
