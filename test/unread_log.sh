#!/bin/sh
# The daemon has to go on finding cover while nobody is reading its log.
. "$(dirname "$0")/helpers.sh"

# Each failed send logs about 250 bytes, so 500 of them are more than a pipe holds.
cat > send <<'END'
#!/bin/sh
[ "$OFFERCLOCK_TO" = working ] || { printf '%0200d' 0 >&2; exit 1; }
touch reached
END
chmod +x send

{
  echo '{"min_rest": "11h", "rounds": [], "staff": ['
  seq -f '{"name": "n%g", "contact": "broken", "roles": ["nurse"]},' 500
  echo '{"name": "ann", "contact": "working", "roles": ["nurse"]}]}'
} > ward.json

mkfifo log
launch log
exec 3< log
read -r first_line <&3
[ "$first_line" = ready ]

"$PROGRAM" ward load ward.json
"$PROGRAM" ward post nurse 2999-01-01T07:00 2999-01-01T19:00
eventually test -e reached
"$PROGRAM" ward accept 1 ann

stop
