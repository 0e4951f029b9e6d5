#!/bin/sh
# Runs a day at the example site through the built program, $PROGRAM, with real processes, a real
# socket and real signals. It runs in an empty folder.
set -eu

# Waits up to ten seconds for a command to succeed.
wait_for() {
  for _ in $(seq 100); do
    if "$@" 2> /dev/null; then return; fi
    sleep 0.1
  done
  echo "still not true: $*"
  cat log
  exit 1
}

start_worker() {
  "$PROGRAM" run lab < /dev/null >> log &
  worker=$!
  wait_for "$PROGRAM" send lab bag 0
}

mkdir lab
sed 's/"15m"/"1s"/' "$(dirname "$0")/../example/site.json" > lab/site.json
"$PROGRAM" check lab | grep -q 'has 5 vessels'

trap 'kill $worker 2> /dev/null || true' EXIT
start_worker
if "$PROGRAM" run lab < /dev/null 2> err; then echo "a second worker started"; exit 1; fi
grep -q 'another worker' err

"$PROGRAM" send lab tank 900
"$PROGRAM" send lab request dewar-2 40
"$PROGRAM" send lab request squid 20
grep -q 'ORDER 1: pump 40 L into squid' log

kill -KILL $worker
wait $worker || true
start_worker
"$PROGRAM" send lab done 1 40
"$PROGRAM" send lab done 2 60
wait_for grep -q 'run 1 ends: its cooling loss of 7 L goes to spins 3, optics 4' log
test "$(grep -c ORDER log)" = 2

"$PROGRAM" send lab park squid
"$PROGRAM" send lab level nmr-600 60
grep -q 'nmr-600 joins the queue for 60 L' log
kill -KILL $worker
wait $worker || true
start_worker
"$PROGRAM" send lab level nmr-600 62
grep -q 'nmr-600 is no longer waiting' log
"$PROGRAM" status lab | grep -q '^watching squid: parked$'

"$PROGRAM" send lab request dewar-3 10
"$PROGRAM" send lab fill dewar-3
grep -q 'run 2 begins: dewar-3 was started by hand' log
grep -q 'ORDER 3: pump 40 L into dewar-3' log

kill -TERM $worker
wait $worker
"$PROGRAM" report lab | grep -Eq '^all groups +2 +100 +10 +7 +117$'

# A worker saves through a link, and stops if its folder is replaced, even if it was started there.
mv lab/state.json lab/kept.json
ln -s kept.json lab/state.json
for folder in ../lab .; do
  (cd lab && exec "$PROGRAM" run $folder) < /dev/null >> log 2> err &
  worker=$!
  wait_for "$PROGRAM" send lab bag 0
  test -L lab/state.json
  mv lab lab.old
  cp -a lab.old lab
  wait_for grep -q 'moved or replaced' err
  code=0
  wait $worker || code=$?
  test "$code" = 2
  rm -r lab.old
done
trap - EXIT
