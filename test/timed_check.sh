# Plans 100,000 jobs with the built program, $PROGRAM, which has to take ten seconds of CPU time at
# most, list every job and exit with $2. Each job has the source number $3 and the options $4, and
# each of the $workers workers has the options $fleet. Those are awk expressions of its number, i.
# Each source is $seconds long. A script has to load outputs_check.sh too.
check() {
  awk 'BEGIN {
    for (i = 0; i < '"$workers"'; i++) print "worker w" i " " '"$fleet"'
    for (i = 0; i < 5000; i++) print "source s" i " size=1080p,fps=24,seconds='"$seconds"'"
    for (i = 0; i < 100000; i++) print "job j" i " source=s" int('"$3"') "," '"$4"'
  }
  function draw(limit) { seed = (seed * 48271 + 1) % 2147483647; return 1 + seed % limit }
  function crop(k) { return "crop=" (1920 - k % 200 * 2) "x" (1080 - int(k / 200) * 2) }' > in

  code=0
  (ulimit -t 10 && exec "$PROGRAM" in > out) || code=$?
  if [ "$code" != "$2" ]; then
    echo "$1: expected exit code $2, but got $code"
    return 1
  fi

  check_outputs "$1" 100000
}
