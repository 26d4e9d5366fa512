#!/bin/sh
# Times each way that jobs can overlap, on each kind of fleet. It takes some minutes, so run it by
# hand, in an empty folder and with the built program's path in PROGRAM.
set -eu
. "$(dirname "$0")/../test/outputs_check.sh"
. "$(dirname "$0")/../test/timed_check.sh"

seconds=600 status=0

# Plans jobs with the steps $2. The first is long and due at once, so there's always a late job.
try_steps() {
  for due in '",due=" draw(28800) "s"' '",due=" draw(9000) "s"' \
    '(draw(2) == 1 ? ",due=" draw(4500) "s" : "")'; do
    check "$1, on $workers workers with $fleet, and $due" 4 0 \
      "(i ? $2 $due"' : "av1=1M,av1=1M,av1=1M,due=1s")' || status=1
  done
}

try_fleet() {
  workers=$1 fleet=$2
  try_steps "each output twice" '"denoise=3,h264=" (int(i / 2) + 1) "k"'
  try_steps "raw and encoded" 'crop(int(i / 2)) ",denoise=3" (i % 2 ? ",h264=3M" : "")'
  try_steps "five bitrates" 'crop(int(i / 5)) ",denoise=3,h264=" (i % 5 + 1) "M"'
  try_steps "wide forks" 'crop(i % 300) ",denoise=3,h264=" (int(i / 300) + 1) "k"'

  filters='crop(draw(40)) ",denoise=" draw(10) (draw(3) > 1 ? ",fps=" draw(30) : "")'
  encoding='(draw(4) > 1 ? (draw(3) > 1 ? ",h264=" : ",av1=") draw(20) "M" : "")'
  try_steps "any overlap" "$filters $encoding"
}

try_fleet 200 '"memory=256GiB,cores=64"'
try_fleet 200 '"memory=4GiB,cores=64"'
try_fleet 200 '"memory=" 2 ^ (i % 9) "GiB,cores=" 2 ^ (4 + i % 4)'
try_fleet 1 '"memory=4GiB,cores=12800"'
exit $status
