#!/bin/sh
# Runs the built program, $PROGRAM, on 100,000 jobs whose due times force cuts. Each plan has to
# take ten seconds of CPU time at most, and have every job.
set -eu

# Gives each job the source number $3 and the options $4, which are awk expressions of its number,
# i. The exit code should be $2.
check() {
  awk 'BEGIN {
    for (i = 0; i < 200; i++) print "worker w" i " memory=" (i ? 2 : 32) "GiB,cores=" (1 + i % 4)
    for (i = 0; i < 5000; i++) print "source s" i " size=1080p,fps=24,seconds=7200"
    for (i = 0; i < 100000; i++)
      print "job j" i " source=s" int('"$3"') ",denoise=3,h264=" (i + 1) "k," '"$4"'
  }' > in

  code=0
  (ulimit -t 10 && exec "$PROGRAM" in > out) || code=$?
  if [ "$code" != "$2" ]; then
    echo "$1: expected exit code $2, but got $code"
    exit 1
  fi

  awk '$1 == "job" { print $2 }' in | sort > requested
  awk '{ for (i = 1; i < NF; i++) if ($i == "=>") print $(i + 1) }' out | sort > planned
  if ! cmp requested planned; then
    echo "$1: the plan's outputs aren't the requested ones"
    exit 1
  fi
}

scattered='"due=" (1 + i * 7919 % 1000) "h"'

check "only on time if cut and shared" 0 'i / 20' '"due=950h"'
check "urgent previews" 0 'i / 20' '"due=" (i % 20 ? 1000 : 100) "h"'
check "scattered due times" 4 'i / 20' "$scattered"
check "a few large sources" 4 '5000 ^ (i / 100000) - 1' "$scattered"
check "one wide fork" 4 '0' "$scattered"
check "nothing on time" 4 'i / 20' '"due=1s"'
