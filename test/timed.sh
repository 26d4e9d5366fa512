#!/bin/sh
# Runs the built program, $PROGRAM, on 100,000 jobs whose due times force cuts.
set -eu
. "$(dirname "$0")/outputs_check.sh"
. "$(dirname "$0")/timed_check.sh"

workers=200 fleet='"memory=" (i ? 2 : 32) "GiB,cores=" (1 + i % 4)' seconds=7200
distinct='"denoise=3,h264=" (i + 1) "k,"'
scattered="$distinct"' "due=" (1 + i * 7919 % 1000) "h"'

check "only on time if cut and shared" 0 'i / 20' "$distinct"' "due=950h"'
check "urgent previews" 0 'i / 20' "$distinct"' "due=" (i % 20 ? 1000 : 100) "h"'
check "scattered due times" 4 'i / 20' "$scattered"
check "a few large sources" 4 '5000 ^ (i / 100000) - 1' "$scattered"
check "one wide fork" 4 '0' "$scattered"
check "nothing on time" 4 'i / 20' "$distinct"' "due=1s"'

fleet='"memory=256GiB"'
check "each output twice" 4 '0' \
  '"denoise=3,h264=" (int(i / 2) + 1) "k" (draw(2) == 1 ? ",due=" draw(3600000) "s" : "")'

fleet='"memory=256GiB,cores=64"' seconds=600
check "each crop raw and encoded" 4 '0' \
  'crop(int(i / 2)) ",denoise=3" (i % 2 ? ",h264=3M" : "") ",due=" draw(28800) "s"'
