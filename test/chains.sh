#!/bin/sh
# Reduces chains that are too long for src/value_chains.tests and src/call_chains.tests.
. "$(dirname "$0")/helpers.sh"

# Usage: chain LENGTH START END LINK... Each link is one of those given, in no pattern. As in
# src/chains.tests, # is its number, < is the number before, and a slash ends a line.
chain() {
  # In mawk, gsub gets slower with each new replacement.
  awk 'function fill(text, mark, number,    parts, count, k) {
    count = split(text, parts, mark)
    text = parts[1]
    for (k = 2; k <= count; k++) text = text number parts[k]
    return text
  }
  BEGIN {
    print ARGV[2]
    for (i = 0; i <= ARGV[1]; i++) {
      state = (state * 75 + 74) % 65537
      link = ARGV[i == ARGV[1] ? 3 : 4 + state % (ARGC - 4)]
      print fill(fill(link, "<", i), "#", i + 1)
    }
  }' "$@" | tr / '\n'
}

# ## Chains in one function

goes_wrong='func @main(%n: int) -> int / %less: bool = lt %n, 0 / %ok0: bool = not %less
  %x0: int = select %ok0, 1, 2'

chain 30000 "$goes_wrong" '%r: int = select %ok<, 1, 0 / ret %r' \
  'branch %ok<, ^t#, ^j#(false) / ^t#: / %c#: bool = lt %n, # / jump ^j#(%c#) / ^j#(%ok#: bool):' \
  > checks
shrinks checks peephole 20

chain 30000 "$goes_wrong" 'ret %x<' '%c#: bool = eq %x<, 1 / %x#: int = select %c#, 1, 0' > flag
shrinks flag peephole 20

chain 90000 "$goes_wrong" 'ret %x<' '%t#: int = mul #, # / %x#: int = add %x<, %t#' \
  '%t#: int = mul #, # / %x#: int = add %t#, %x<' > sum
shrinks sum peephole 20

chain 90000 'func @main(%n: int) -> bool / %x0: bool = eq %n, %n' 'ret %x<' \
  '%x#: bool = select true, %x<, false' '%x#: bool = select false, false, %x<' > selects
shrinks selects fold 20

# ## Chains of calls

# Lists the 1,001 functions after the first in no order.
scatter() {
  awk '/^func/ { count++ } { code[count] = code[count] $0 "\n" } END {
    printf "%s", code[1]
    for (place = 0; place <= 1000; place++) printf "%s", code[2 + place * 389 % 1001]
  }'
}

# One exact number is passed down through 1,000 functions.
number=7
for i in $(seq 0 999); do number=$(((number * 31 + i) % 65536)); done
chain 1000 'func @main() -> int / %r: int = call @f0(7) / print %r / ret 0' \
  "func @f<(%x: int) -> int / %a: bool = lt %x, $number / %b: bool = not %a
    %r: int = select %b, 1, 2 / ret %r" \
  'func @f<(%x: int) -> int / %a: int = mul %x, 31 / %b: int = add %a, <
    %c: int = and %b, 65535 / %r: int = call @f#(%c) / ret %r' | scatter > exact
shrinks exact peephole 12
"$PROGRAM" exec tiny > /dev/null

# Usage: answering TYPE CHECK YES NO. Each of 30,000 functions adds 3, calls the next and branches
# on its answer, which has this type. The first returns an int, and only goes wrong for 7.
answering() {
  asks="%y: int = add %x, 3 / %r: $1 = call @f#(%y) / %ok: bool = $2"
  answers="branch %ok, ^yes, ^no / ^yes: / ret $3 / ^no: / ret $4"
  first="func @first(%x: int) -> int / %y: int = add %x, 3 / %r: $1 = call @f0(%y)
    %ok: bool = $2 / branch %ok, ^yes, ^no / ^yes: / ret 1 / ^no: / ret 0"
  last="func @f<(%x: int) -> $1 / %less: bool = lt %x, 90007 / %ok: bool = not %less / $answers"
  chain 29999 "$first" "$last" "func @f<(%x: int) -> $1 / $asks / $answers"
}

answering int 'eq %r, 1' 1 0 > ints
answering bool 'copy %r' true false > bools
for functions in ints bools; do
  for arguments in 7 '7 9' '5 7 9'; do
    {
      echo 'func @main() -> int'
      for n in $arguments; do printf '%s\n' "%r$n: int = call @first($n)" "print %r$n"; done
      echo 'ret 0'
      cat "$functions"
    } > called
    shrinks called peephole 20
  done
done
