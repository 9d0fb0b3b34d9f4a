#!/bin/sh
# Reduces programs of about a million instructions. In the first three, just one place makes the
# pass fail. Then come two cases of wrong code, whose examples have to return, and long chains.
. "$(dirname "$0")/helpers.sh"

# Of 100,000 functions that call each other, one returns its parameter.
awk 'BEGIN {
  for (i = 0; i < 100000; i++) {
    printf "func @f%d(%%a: int, %%b: int) -> int\n", i
    if (i == 31415) { print "ret %b"; continue }
    printf "%%c: bool = lt %%a, %d\nbranch %%c, ^call, ^done(%%b)\n^call:\n", i
    printf "%%d: int = call @f%d(%%b, %%a)\njump ^done(%%d)\n", (i * 7 + 1) % 100000
    print "^done(%e: int):\nret %e"
  }
}' > wide
shrinks wide inliner 6

# One function has 300,000 tests in a row. Each leaves on one side or the other, in no pattern.
awk 'BEGIN {
  print "func @main(%n: int) -> int\njump ^b0"
  for (i = 0; i < 300000; i++) {
    printf "^b%d:\n%%c%d: bool = %s\n", i, i, (i == 271828 ? "eq %n, %n" : "lt %n, " i)
    state = (state * 75 + 74) % 65537
    if (state < 32768) printf "branch %%c%d, ^b%d, ^out\n", i, i + 1
    else printf "branch %%c%d, ^out, ^b%d\n", i, i + 1
  }
  print "^b300000:\nret %n\n^out:\nret 0"
}' > deep
shrinks deep fold 8

# A divisor comes to zero after a million additions.
awk 'BEGIN {
  print "func @main() -> int\n%v0: int = copy -1000000"
  for (i = 1; i <= 1000000; i++) printf "%%v%d: int = add %%v%d, 1\n", i, i - 1
  print "%ratio: int = div 7, %v1000000\nret %ratio"
}' > long
shrinks long fold 4

"$PROGRAM" generate --functions 30000 --binary -o random
for pass in fold cse dce inliner; do shrinks random "$pass" 14; done

# Keeping the candidates changes no test, and each one fails as the input does.
"$PROGRAM" reduce random --pass cse --verbose > plain 2>&1
"$PROGRAM" reduce random --pass cse --verbose --keep kept 2>&1 | cmp plain -
[ "$(ls -A kept | sort)" = "$(sed -n 's/.* \([0-9]*\): accepted$/\1.w/p' plain | sort -u)" ]
for file in kept/*; do [ "$("$PROGRAM" run "$file" --pass cse)" = "$(head -n 1 plain)" ]; done

"$PROGRAM" generate --runnable --functions 30000 --binary -o runnable
shrinks runnable peephole 20
"$PROGRAM" exec tiny > /dev/null

# One exact number is passed down through 1,000 functions, which are listed in no order.
awk 'BEGIN {
  print "func @main() -> int\n%r: int = call @f0(7)\nprint %r\nret 0"
  number = 7
  for (i = 0; i < 1000; i++) number = (number * 31 + i) % 65536
  for (place = 0; place <= 1000; place++) {
    i = place * 389 % 1001
    printf "func @f%d(%%x: int) -> int\n", i
    if (i == 1000) {
      printf "%%a: bool = lt %%x, %d\n%%b: bool = not %%a\n", number
      print "%r: int = select %b, 1, 2\nret %r"
    } else {
      printf "%%a: int = mul %%x, 31\n%%b: int = add %%a, %d\n%%c: int = and %%b, 65535\n", i
      printf "%%r: int = call @f%d(%%c)\nret %%r\n", i + 1
    }
  }
}' > chain
shrinks chain peephole 12
"$PROGRAM" exec tiny > /dev/null

# Usage: steps COUNT START END STEP... Each step is one of those given, in no pattern. In it, # is
# its number, and < is the number before.
steps() {
  # In mawk, gsub gets slower with each new replacement.
  awk 'function fill(text, mark, number,    parts, count, k) {
    count = split(text, parts, mark)
    text = parts[1]
    for (k = 2; k <= count; k++) text = text number parts[k]
    return text
  }
  BEGIN {
    print ARGV[2]
    for (i = 0; i <= ARGV[1]; i++) {
      state = (state * 75 + 74) % 65537
      step = ARGV[i == ARGV[1] ? 3 : 4 + state % (ARGC - 4)]
      print fill(fill(step, "<", i), "#", i + 1)
    }
  }' "$@" | tr / '\n'
}

goes_wrong='func @main(%n: int) -> int / %less: bool = lt %n, 0 / %ok0: bool = not %less
  %x0: int = select %ok0, 1, 2'

steps 30000 "$goes_wrong" '%r: int = select %ok<, 1, 0 / ret %r' \
  'branch %ok<, ^t#, ^j#(false) / ^t#: / %c#: bool = lt %n, # / jump ^j#(%c#) / ^j#(%ok#: bool):' \
  > checks
shrinks checks peephole 20

steps 30000 "$goes_wrong" 'ret %x<' '%c#: bool = eq %x<, 1 / %x#: int = select %c#, 1, 0' > flag
shrinks flag peephole 20

steps 90000 "$goes_wrong" 'ret %x<' '%t#: int = mul #, # / %x#: int = add %x<, %t#' \
  '%t#: int = mul #, # / %x#: int = add %t#, %x<' > sum
shrinks sum peephole 20

steps 90000 'func @main(%n: int) -> bool / %x0: bool = eq %n, %n' 'ret %x<' \
  '%x#: bool = select true, %x<, false' '%x#: bool = select false, false, %x<' > selects
shrinks selects fold 20

# Usage: calls TYPE ARGUMENTS. Each of 30,000 functions adds 3, calls the next and branches on its
# answer, which has this type. Only a call with 7 goes wrong.
calls() {
  awk -v type="$1" -v arguments="$2" 'BEGIN {
    print "func @main() -> int"
    for (k = 1; k <= split(arguments, argument); k++) {
      printf "%%r%d: int = call @f0(%d)\nprint %%r%d\n", k, argument[k], k
    }
    print "ret 0"
    for (i = 0; i <= 30000; i++) {
      own = i ? type : "int"
      printf "func @f%d(%%x: int) -> %s\n", i, own
      if (i == 30000) {
        print "%less: bool = lt %x, 90007\n%ok: bool = not %less"
      } else {
        printf "%%y: int = add %%x, 3\n%%r: %s = call @f%d(%%y)\n", type, i + 1
        print "%ok: bool = " (type == "int" ? "eq %r, 1" : "copy %r")
      }
      print "branch %ok, ^yes, ^no\n^yes:\nret " (own == "int" ? 1 : "true")
      print "^no:\nret " (own == "int" ? 0 : "false")
    }
  }'
}

for type in int bool; do
  for arguments in 7 '7 9' '5 7 9'; do
    calls "$type" "$arguments" > called
    shrinks called peephole 20
  done
done
