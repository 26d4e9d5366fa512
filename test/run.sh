#!/bin/sh
# Tests the output and exit codes of the built program, $PROGRAM. It runs in an empty folder.
set -eu

# Runs a command, saves what it prints in the files out and err, and checks its exit code.
expect_exit() {
  expected_code=$1
  shift
  code=0
  "$@" > out 2> err || code=$?
  if [ "$code" != "$expected_code" ]; then
    echo "$*: expected exit code $expected_code, but got $code: $(cat err)"
    exit 1
  fi
}

expect_text() {
  grep -qF -- "$2" "$1" || { echo "expected '$2' in $1, but got: $(cat "$1")"; exit 1; }
}

cat > in <<'END'
worker w memory=1GiB
source a size=1080p,fps=24,seconds=100
job x source=a,fps=film,h264=1M
job y source=a,fps=48/2,avc=1000k
END
expect_exit 0 "$PROGRAM" in
expect_text out 'h264=1000k => x => y'

expect_exit 3 sh -c '"$PROGRAM" in > /dev/full'
expect_text err 'the output is incomplete'

sed 's/seconds=100/&,due=1s/' in > late
expect_exit 4 "$PROGRAM" late
expect_text out 'Late: job y, due at 0h00m01s, ready at 0h03m34s'
expect_exit 3 sh -c '"$PROGRAM" late > /dev/full'

echo 'job z source=a,fps=24x' >> in
expect_exit 1 "$PROGRAM" < in
expect_text err 'line 5: fps=24x'

expect_exit 2 "$PROGRAM" missing
expect_text err 'no such file or folder'

expect_exit 0 "$PROGRAM" --help
expect_text out usage
