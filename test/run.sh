#!/bin/sh
# Runs the built program, $PROGRAM, on the example firmware. It starts in an empty folder.
set -eu

cp "$(dirname "$0")/../examples/thermostat.s" fw.s
"$PROGRAM" build fw.s fw.img
[ "$(head -c 4 fw.img)" = RRI1 ]
