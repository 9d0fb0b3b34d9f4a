#!/bin/sh
# Runs programs that go as deep and as long as the default steps allow.
set -eu

# Usage: ends FILE LINE. That has to be the last line that exec writes.
ends() {
  timeout 60 "$PROGRAM" exec "$1" > printed || [ $? = 1 ]
  [ "$(tail -n 1 printed)" = "$2" ] || { echo "$1:"; tail -n 1 printed; exit 1; }
}

cat > deep <<'END'
func @main() -> int
  %r: int = call @sum(1000000)
  ret %r

func @sum(%n: int) -> int
  %z: bool = eq %n, 0
  branch %z, ^base, ^more
^base:
  ret 0
^more:
  %m: int = sub %n, 1
  %r: int = call @sum(%m)
  %s: int = add %r, %n
  ret %s
END
ends deep 'returns 1784293664'

# By default, a run has ten million steps. These take 3 + 5 * 1,999,999 + 2, and then one more.
counts() {
  printf 'func @f -> int\n%b jump ^x(1999999)\n^x(%%n: int):\n' "$1"
  printf '%%m: int = sub %%n, 1\n%%z: bool = eq %%m, 0\nbranch %%z, ^y, ^x(%%m)\n^y:\nret 0\n'
}

counts 'print 1\n' > enough
ends enough 'returns 0'
counts 'print 1\nprint 2\n' > over
ends over 'runs out of steps'

# A function with 100,000 values calls itself at once. Room for them all would take terabytes.
awk 'BEGIN {
  print "func @f -> int\n%v0: int = call @f"
  for (i = 1; i <= 100000; i++) printf "%%v%d: int = add %%v%d, 1\n", i, i - 1
  print "ret 0"
}' > wide
ends wide 'runs out of steps'

# A loop's way out has 100,000 arguments, which cost no steps while it isn't taken.
awk 'BEGIN {
  printf "func @f -> int\njump ^loop\n^loop:\nprint 1\nbranch true, ^loop, ^out(0"
  for (i = 1; i < 100000; i++) printf ", 0"
  printf ")\n^out(%%p0: int"
  for (i = 1; i < 100000; i++) printf ", %%p%d: int", i
  print "):\nret 0"
}' > untaken
ends untaken 'runs out of steps'
