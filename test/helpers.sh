# Shared by the scripts beside it, which run the built program, $PROGRAM, on real files and pipes.
set -eu

top=$PWD
exec 3>&2  # Complaints go here, since a test may have redirected standard error.

# Moves to a new folder, so that a section can't depend on those before it. It holds just big, a
# program that cse fails on, and tiny, the example that it shrinks to.
new_section() {
  cd "$(mktemp -d "$top/section.XXXXXX")"
  "$PROGRAM" generate --functions 200 -o big
  "$PROGRAM" reduce - --pass cse < big > tiny 2> /dev/null
}

# Usage: exits CODE ARGUMENTS. Runs the program, which has to exit with that code.
exits() {
  wanted=$1
  shift
  code=0
  "$PROGRAM" "$@" || code=$?
  [ "$code" = "$wanted" ] || { echo "whittle $*: exited with $code, not $wanted" >&3; exit 1; }
}

# Usage: has_no_search REPORT. That's what `reduce --pass cse --verbose` wrote to standard error.
has_no_search() {
  if grep -E '^(cse:|test )' "$1"; then exit 1; fi
}

# Usage: shrinks FILE PASS INSTRUCTIONS. The example, which is left in tiny, has to be minimal within
# 1,000 tests, to have the same error, and to be no larger than that.
shrinks() {
  "$PROGRAM" reduce "$1" --pass "$2" --budget 1000 -o tiny 2> report || { cat report; exit 1; }
  exits 1 run tiny --pass "$2" > verdict
  head -n 1 report | diff - verdict
  left=$(sed -n 's/.* -> \([0-9]*\) instructions.*/\1/p' report)
  [ "$left" -le "$3" ] || { cat report; exit 1; }
}
