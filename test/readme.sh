#!/bin/sh
# Checks that README.md shows each example as it is, and all that the built program, $PROGRAM,
# prints for it.
set -eu
top="$(dirname "$0")/.."
readme=$(cat "$top/README.md")

# Fails unless the file $1 is a whole indented block of README.md.
expect_shown() {
  block=$(printf ':\n\n'; sed 's/^./    &/' "$1"; printf '\n.')
  case $readme in
    *"${block%.}"[!\ ]*) ;;
    *) echo "README.md doesn't show this:"; cat "$1"; exit 1 ;;
  esac
}

for example in "$top"/examples/*.jobs; do
  expect_shown "$example"
  "$PROGRAM" "$example" > out 2>&1
  expect_shown out
done

sed 's/due=30m/due=15m/' "$top/examples/premiere.jobs" | "$PROGRAM" | tail -n 1 > late
expect_shown late
