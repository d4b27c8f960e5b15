# What the shell scripts share. Each runs the built program, $PROGRAM, and starts in an empty folder.
set -eu

fail() { echo "$*"; tail -v -n +1 "$PWD"/*.log sent; exit 1; }

eventually() {
  tries=0
  until "$@"; do
    tries=$((tries + 1))
    [ $tries -lt 600 ] || fail "this never came true: $*"
    sleep 0.05
  done
}

# Starts a daemon in ward/ as $daemon, with its log in $1 and any further options.
launch() {
  log=$1
  shift
  "$PROGRAM" ward serve --send ./send "$@" 2> "$log" &
  daemon=$!
}

# This also waits until it's ready, so each daemon needs a log with a new name.
start() {
  launch "$@"
  eventually grep -qs ready "$1"
}

stop() {
  kill -TERM $daemon
  wait $daemon
}

# The list of jobs goes through a file, since a subshell would have none.
trap 'jobs -p > running; kill -KILL $(cat running) 2> /dev/null || true' EXIT
