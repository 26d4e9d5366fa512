#!/bin/sh
# Runs the built program, $PROGRAM, on large inputs of each shape, and checks that no job is lost.
set -eu
. "$(dirname "$0")/outputs_check.sh"

# Plans the jobs that the awk code in $3 prints, on 200 workers. There should be $2 of them.
check() {
  awk 'BEGIN {
    for (i = 0; i < 200; i++) print "worker w" i " memory=" (1 + i % 4) "GiB"
    for (i = 0; i < 5000; i++) print "source s" i " size=1080p,fps=ntsc-film,seconds=7200"
    '"$3"'
  }' > in
  "$PROGRAM" in > out
  check_outputs "$1" "$2"
}

check "a catalog" 100000 'for (i = 0; i < 100000; i++)
  printf "job j%d source=s%d,denoise=3,scale=%dx720,h264=%dM\n",
    i, i / 20, (1 + i % 5) * 384, 1 + i % 3'

check "one wide fork" 100000 'for (i = 1; i <= 100000; i++) print "job j" i " source=s0,av1=" i'

check "one job many times" 100000 'for (i = 0; i < 100000; i++) print "job j" i " source=s0,av1=1M"'

check "one long job" 1 'print "worker huge memory=4TiB"
  printf "job j source=s0"
  for (i = 0; i < 100000; i++) printf ",deinterlace"
  print ""'

check "enlarged pictures" 100000 'print "preset boxed pad=4k"
  for (i = 0; i < 100000; i++) print "job j" i " source=s0,preset=boxed,h264=3M,largest=4k"' \
  2> warnings
