# Checks that the plan in the file `out` lists each job of the file `in` once, and nothing else.
# $1 names the case, and $2 is how many jobs there should be.
check_outputs() {
  awk '$1 == "job" { print $2 }' in | sort > requested
  awk '{ for (i = 1; i < NF; i++) if ($i == "=>") print $(i + 1) }' out | sort > planned
  if [ "$(wc -l < planned)" -ne "$2" ] || ! cmp requested planned; then
    echo "$1: the plan's outputs aren't the requested ones"
    return 1
  fi
}
