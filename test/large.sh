#!/bin/sh
# Reduces programs of about a million instructions. In the first three, just one place makes the
# pass fail. The last has wrong code, and so its example has to return.
. "$(dirname "$0")/helpers.sh"

# Of 100,000 functions that call each other, one returns its parameter.
awk 'BEGIN {
  for (i = 0; i < 100000; i++) {
    printf "func @f%d(%%a: int, %%b: int) -> int\n", i
    if (i == 31415) { print "ret %b"; continue }
    printf "%%c: bool = lt %%a, %d\nbranch %%c, ^call, ^done(%%b)\n^call:\n", i
    printf "%%d: int = call @f%d(%%b, %%a)\njump ^done(%%d)\n", (i * 7 + 1) % 100000
    print "^done(%e: int):\nret %e"
  }
}' > wide
shrinks wide inliner 6

# One function has 300,000 tests in a row. Each leaves on one side or the other, in no pattern.
awk 'BEGIN {
  print "func @main(%n: int) -> int\njump ^b0"
  for (i = 0; i < 300000; i++) {
    printf "^b%d:\n%%c%d: bool = %s\n", i, i, (i == 271828 ? "eq %n, %n" : "lt %n, " i)
    state = (state * 75 + 74) % 65537
    if (state < 32768) printf "branch %%c%d, ^b%d, ^out\n", i, i + 1
    else printf "branch %%c%d, ^out, ^b%d\n", i, i + 1
  }
  print "^b300000:\nret %n\n^out:\nret 0"
}' > deep
shrinks deep fold 8

# A divisor comes to zero after a million additions.
awk 'BEGIN {
  print "func @main() -> int\n%v0: int = copy -1000000"
  for (i = 1; i <= 1000000; i++) printf "%%v%d: int = add %%v%d, 1\n", i, i - 1
  print "%ratio: int = div 7, %v1000000\nret %ratio"
}' > long
shrinks long fold 4

"$PROGRAM" generate --functions 30000 --binary -o random
for pass in fold cse dce inliner; do shrinks random "$pass" 14; done

# Keeping the candidates changes no test, and each one fails as the input does.
"$PROGRAM" reduce random --pass cse --verbose > plain 2>&1
"$PROGRAM" reduce random --pass cse --verbose --keep kept 2>&1 | cmp plain -
[ "$(ls -A kept | sort)" = "$(sed -n 's/.* \([0-9]*\): accepted$/\1.w/p' plain | sort -u)" ]
for file in kept/*; do [ "$("$PROGRAM" run "$file" --pass cse)" = "$(head -n 1 plain)" ]; done

"$PROGRAM" generate --runnable --functions 30000 --binary -o runnable
shrinks runnable peephole 20
"$PROGRAM" exec tiny > /dev/null
