#!/bin/sh
# Replaces the daemon's folder in three ways, and starts a second one in the copy.
. "$(dirname "$0")/helpers.sh"

has_asked_two() { [ "$("$PROGRAM" ward show 1 | grep -c ' asked ')" = 2 ]; }

for way in moved removed relinked; do
  mkdir $way
  cd $way
  printf '#!/bin/sh\necho "$OFFERCLOCK_NAME" >> sent\n' > send
  chmod +x send
  {
    echo '{"min_rest": "11h", "staff": ['
    printf '{"name": "%s", "contact": "+1", "roles": ["nurse"]},' ann bo
    echo '{"name": "cy", "contact": "+1", "roles": ["nurse"]}]}'
  } > ward.json

  if [ $way = relinked ]; then mkdir -m 700 old; ln -s old ward; fi
  start first.log
  first=$daemon
  "$PROGRAM" ward load ward.json
  "$PROGRAM" ward post nurse 2999-01-01T07:00 2999-01-01T19:30
  eventually has_asked_two

  cp -a ward/ copy
  case $way in
    moved) mv ward old; mv copy ward ;;
    removed) rm -r ward; cp -a copy ward ;;
    relinked) ln -sfn copy ward ;;
  esac

  start second.log
  "$PROGRAM" ward accept 1 ann

  # The first daemon's socket went with its folder.
  if [ -d old ]; then
    if "$PROGRAM" old decline 1 ann; then fail "the first daemon took a reply"; fi
  else
    kill -TERM $first
  fi

  eventually grep -q 'the folder has been replaced' first.log
  code=0
  wait $first || code=$?
  [ $code = 3 ] || fail "the first daemon exited with $code"

  stop
  start third.log
  "$PROGRAM" ward list | grep -q 'Filled by ann' || fail "the cover was lost"
  stop
  cd ..
done
