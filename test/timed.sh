#!/bin/sh
# Runs the built program, $PROGRAM, on 100,000 jobs whose due times force cuts. Each plan has to
# take ten seconds of CPU time at most, and have every job.
set -eu

# Gives each job the source number $3 and the options $4, and each worker the options in $fleet.
# Those are awk expressions of its number, i. The exit code should be $2.
check() {
  awk 'BEGIN {
    for (i = 0; i < 200; i++) print "worker w" i " " '"$fleet"'
    for (i = 0; i < 5000; i++) print "source s" i " size=1080p,fps=24,seconds='"$seconds"'"
    for (i = 0; i < 100000; i++) print "job j" i " source=s" int('"$3"') "," '"$4"'
  }
  function draw(limit) { seed = (seed * 48271 + 1) % 2147483647; return 1 + seed % limit }
  function crop(k) { return "crop=" (1920 - k % 200 * 2) "x" (1080 - int(k / 200) * 2) }' > in

  code=0
  (ulimit -t 10 && exec "$PROGRAM" in > out) || code=$?
  if [ "$code" != "$2" ]; then
    echo "$1: expected exit code $2, but got $code"
    exit 1
  fi

  awk '$1 == "job" { print $2 }' in | sort > requested
  awk '{ for (i = 1; i < NF; i++) if ($i == "=>") print $(i + 1) }' out | sort > planned
  if ! cmp requested planned; then
    echo "$1: the plan's outputs aren't the requested ones"
    exit 1
  fi
}

fleet='"memory=" (i ? 2 : 32) "GiB,cores=" (1 + i % 4)' seconds=7200
distinct='"denoise=3,h264=" (i + 1) "k,"'
scattered="$distinct"' "due=" (1 + i * 7919 % 1000) "h"'

check "only on time if cut and shared" 0 'i / 20' "$distinct"' "due=950h"'
check "urgent previews" 0 'i / 20' "$distinct"' "due=" (i % 20 ? 1000 : 100) "h"'
check "scattered due times" 4 'i / 20' "$scattered"
check "a few large sources" 4 '5000 ^ (i / 100000) - 1' "$scattered"
check "one wide fork" 4 '0' "$scattered"
check "nothing on time" 4 'i / 20' "$distinct"' "due=1s"'

fleet='"memory=256GiB"'
check "each output twice" 4 '0' \
  '"denoise=3,h264=" (int(i / 2) + 1) "k" (draw(2) == 1 ? ",due=" draw(3600000) "s" : "")'

fleet='"memory=256GiB,cores=64"' seconds=600
check "each crop raw and encoded" 4 '0' \
  'crop(int(i / 2)) ",denoise=3" (i % 2 ? ",h264=3M" : "") ",due=" draw(28800) "s"'
