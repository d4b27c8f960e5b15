#!/bin/sh
# Runs the daemon with a real socket, clock and send command.
. "$(dirname "$0")/helpers.sh"

shows() { "$PROGRAM" ward show "$1" | grep -qF -- "$2"; }
is_gone() { ! grep -qs '^State:[[:space:]]*[RS]' "/proc/$1/status"; }

cat > send <<'END'
#!/bin/sh
case $OFFERCLOCK_TO in
  broken) echo 'unknown number' >&2; exit 4 ;;
  hung) sleep 60 & echo $! > helper; wait ;;
  queued) (sleep 1; touch delivered) & ;;
  +4) { echo "$GATEWAY_KEY $PATH"; grep NoNewPrivs /proc/self/status; } >> inherited ;;
esac
echo "$OFFERCLOCK_KIND $OFFERCLOCK_OPENING $OFFERCLOCK_NAME: $OFFERCLOCK_TEXT" >> sent
END
chmod +x send
touch sent

cat > ward.json <<'END'
{
  "min_rest": "11h",
  "rounds": [{"until": "3d", "ask": 1, "open_for": "3s"}],
  "staff": [
    {"name": "ann", "contact": "broken", "roles": ["midwife"]},
    {"name": "bo", "contact": "hung", "roles": ["midwife"]},
    {"name": "cy", "contact": "queued", "roles": ["midwife"]},
    {"name": "di", "contact": "+4", "roles": ["nurse", "midwife"]},
    {"name": "ed", "contact": "+5", "roles": ["nurse"]},
    {"name": "flo", "contact": "+6", "roles": ["nurse"]},
    {"name": "gus", "contact": "+7", "roles": ["nurse"]}
  ]
}
END

export TZ=UTC GATEWAY_KEY=secret
start first.log --send-timeout 2s
"$PROGRAM" ward load ward.json
[ "$(stat -c %a ward ward/board | xargs)" = "700 600" ] || fail "the data isn't private"

# One send fails and one hangs. The third works, and its offer expires.
"$PROGRAM" ward post midwife 2999-01-01T07:00 2999-01-01T19:00 --note '$(touch hacked); "x"'
eventually shows 1 "asked di"
"$PROGRAM" ward cancel 1
shows 1 "couldn't ask ann, who keeps their place: the command exited with 4: unknown number"
shows 1 "couldn't ask bo, who keeps their place: the command took too long"
shows 1 "cy didn't answer in time"
eventually is_gone "$(cat helper)"
eventually test -e delivered
grep -qF '($(touch hacked); "x")' sent && [ ! -e hacked ] || fail "the note was changed or run"
[ "$("$PROGRAM" ward rotation | xargs)" = "ann bo ed flo gus cy di" ] || fail "wrong rotation"
[ "$(head -n 2 inherited)" = "$(echo "secret $PATH"; grep NoNewPrivs /proc/self/status)" ] ||
  fail "the command didn't get the daemon's variables and rights"

# Four nurses all say yes at once to a day and to the night after it.
day=$(date -d tomorrow +%F)
"$PROGRAM" ward post nurse "${day}T07:00" "${day}T15:00"
"$PROGRAM" ward post nurse "${day}T15:00" "${day}T23:00"
has_offers() { [ "$(grep -c '^offer [23] ' sent)" = 8 ]; }
eventually has_offers
replies=
for name in gus flo ed di; do
  for opening in 2 3; do
    "$PROGRAM" ward accept $opening $name > /dev/null 2>&1 &
    replies="$replies $!"
  done
done
for reply in $replies; do wait "$reply" || [ $? = 1 ]; done

eventually grep -q '^chosen 2 ' sent
eventually grep -q '^chosen 3 ' sent
[ "$(grep '^chosen' sent | cut -d' ' -f3 | sort | xargs)" = "ed: flo:" ] || fail "wrong people"

# Nothing is forgotten after a kill, which leaves the socket's file behind.
"$PROGRAM" ward list > before
kill -KILL $daemon
wait $daemon || true
chmod 644 ward/board
start second.log --send-timeout 2s
[ "$(stat -c %a ward/board)" = 600 ] || fail "the board wasn't made private again"
"$PROGRAM" ward list | diff before -

stop
code=0
"$PROGRAM" ward list 2> err || code=$?
[ $code = 3 ] && grep -q "can't reach the daemon" err || fail "a stopped daemon wasn't reported"
