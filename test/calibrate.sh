#!/bin/sh
# Calibrates real processes with the built program, $PROGRAM.
set -e

calibrate() { "$PROGRAM" --data data calibrate --settle 500ms --for 2400ms --every 100ms "$@"; }

# The family includes a process that has been orphaned and has a session of its own.
cat > app <<'END'
#!/bin/sh
(setsid sh -c 'echo $$ > orphan.pid; exec sleep 60' &)
exec sleep 60
END
chmod +x app
calibrate quiet ./app > out
grep -qF 'wakeups in 100ms: [0, 0]' out
test -s data/profiles/quiet.json

# Both have been asked to exit.
for _ in $(seq 100); do
  grep -qs '^State:.*sleeping' "/proc/$(cat orphan.pid)/status" || break
  sleep 0.1
done
if grep -qs '^State:.*sleeping' "/proc/$(cat orphan.pid)/status"; then exit 1; fi

# The profile is saved even if nobody is left to read that the application has a file open.
calibrate unread sh -c 'exec sleep 8 3> letter' | true
test -s data/profiles/unread.json

# An application that dies beside its helper leaves the profile as it was. A launcher may exit.
cp data/profiles/quiet.json good
for end in 'kill -9 $$' 'exit 3' 'sleep 1.5; kill -9 $$' 'sleep 1.5; exit 0'; do
  if calibrate quiet sh -c "sleep 4 & $end" 2> err; then exit 1; fi
  grep -qx 'sweeper: the application exited before it was calibrated' err
  cmp good data/profiles/quiet.json
done
calibrate launcher sh -c 'sleep 60 &' > out

if calibrate absent ./no-such-program 2> err; then exit 1; fi
grep -q "can't start the application" err

# A process that the sweeper didn't launch could be mistaken for the application's.
if sh -c 'sleep 2 & exec "$PROGRAM" --data data calibrate other sleep 1' 2> err; then exit 1; fi
grep -q 'already has child processes' err
