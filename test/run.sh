#!/bin/sh
# Runs the built program, $PROGRAM, with a real socket. It starts in an empty folder.
set -eu

"$PROGRAM" ward serve --send true 2> log &
daemon=$!
trap 'kill $daemon' EXIT
until grep -q ready log; do kill -0 $daemon; sleep 0.05; done

echo '{"min_rest": "11h", "staff": [{"name": "ann", "contact": "+1", "roles": ["nurse"]}]}' > ward.json
"$PROGRAM" ward load ward.json
"$PROGRAM" ward post nurse 2999-01-01T07:00 2999-01-01T19:00 | grep 'Opening 1'
