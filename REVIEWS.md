# Reviews

## 2027-01-07, at 36f449f
Two bugs, in both of which a chain of calls with wrong code doesn't shrink. NOTES.md's exception doesn't cover them, since the number is right all the way down, and only the last function has the fault. No example or kept file was ever ill formed, or had another error.

Both inputs come from this shell function:

    # Usage: chain N TYPE 'ARGUMENTS'. Each function adds 3, calls the next and checks its answer.
    chain() { awk -v N="$1" -v T="$2" -v A="$3" 'BEGIN {
      print "func @main() -> int"
      for (k = 1; k <= split(A, a); k++) print "%r" k ": int = call @f0(" a[k] ")\nprint %r" k
      print "ret 0"
      for (i = 0; i <= N; i++) {
        t = i ? T : "int"
        print "func @f" i "(%x: int) -> " t
        if (i == N) print "%less: bool = lt %x, " 7 + 3 * N "\n%ok: bool = not %less"
        else {
          print "%y: int = add %x, 3\n%r: " T " = call @f" i + 1 "(%y)"
          print "%ok: bool = " (T == "int" ? "eq %r, 1" : "copy %r")
        }
        print "branch %ok, ^yes, ^no\n^yes:\nret " (t == "int" ? 1 : "true")
        print "^no:\nret " (t == "int" ? 0 : "false")
      }
    }'; }

### Bug 1: a chain of bool functions under an int function stays huge
**Input:** `chain 1000 bool 7 | whittle reduce - --pass peephole`

**The right answer** is about a dozen instructions. SPEC.md promises a tiny example, and README.md said that an exact number passed down through 1,000 functions shrinks to 12. The same chain with ints, `chain 1000 int 7`, does so in 74 tests.

**What it did:** `10013 -> 8013 instructions in 10,000 tests`, and exit 3. More budget doesn't help: with `--budget 1000000` it ends as minimal at 7,012 instructions, after 35,231 tests. With 30,000 functions it takes 132 seconds to leave 240,013 of 300,013, where the ints take 1 second to leave 12.

### Bug 2: nothing is cut if a chain's failing call isn't its last
**Input:** `chain 1000 int '7 9' | whittle reduce - --pass peephole`. The chain is called twice, and only the first call goes wrong.

**The right answer** is 12 instructions in few tests, as SPEC.md promises. With the calls swapped, `chain 1000 int '9 7'`, that takes 81 tests.

**What it did:** `10015 -> 10015 instructions in 10,000 tests`, and exit 3. With a larger budget it reaches 12 after 16,653 tests. With 30,000 functions it takes 164 seconds to remove none of 300,015 instructions, where the swapped calls take under a second to leave 12.

### For the owner to decide
Each was tried, and could hurt a user. All but the first are in README.md or NOTES.md.
- `reduce zero.w -p fold --keep k > k/6.w`, with the ticket's zero.w, loses the final example and exits with 0. A candidate replaces the file that standard output goes to. The example is still in k/4.w.
- Going on from a kept file in the same folder can stop the search, as NOTES.md's open question says. It happened at the first try: README's runs.wb with `--keep r --budget 80`, and then `reduce r/6.w -p peephole --keep r`, exits with 2 and no example.
- In a folder that two searches have used, the lowest number may be the other's. After `fold` and then `cse` on README's huge.wb, it's 4.w, on which `cse` doesn't fail.
- With `--keep .`, an input that's a link to a file outside the folder is refused. The message tells the user to edit package.stet.
- A kill during a save leaves a hidden, unfinished file. 3 of 40 interrupted runs did.
- Without `--keep`, a final write that fails loses the whole search.
- `cat f | whittle reduce - -p fold -o f` replaces f.
- Two matching chains of 200 additions for `cse` go from 412 instructions to 408, in 10,174 tests.

### What was tried, and held
- 12,000 generated programs with `peephole`'s patterns mixed in. `exec` agreed with an independent interpreter, steps included, and text and binary read back the same.
- Their 7,285 reductions, over all five passes and all four kinds of wrong code. Each ended as minimal, with its error and at most 30 instructions, and each example of wrong code returned. 1,043 were repeated with `--keep`: the tests and the example were the same, and each file had the right name and error.
- 24,000 damaged or truncated files, an empty one, CR LF, the extreme numbers, and the largest budget and steps. Nothing panicked.
- 100,000 parameters, long checksums and recurrences, a state machine, and loops of millions of steps. Each shrank to at most 14 instructions within 5 seconds.
- `--keep` with odd names, links, pipes, closed streams, 40 kills and interrupts, four searches in one folder at once, a limit on file size, and the folder or the input removed during the search.

Not tried: a power cut, an input near 4 GiB, recursion with `--steps` in the billions, and a folder without write permission.

## 2027-01-07, again, at 1dbe0e1
Three new bugs. In two, wrong code doesn't shrink, though the program is one function with no call or loop, so neither NOTES.md's exception nor the review above covers them. The third is minor. Nothing panicked, and no example had another error.

The inputs come from this shell function:

    # Usage: steps N END STEP... The steps take turns. # is a step's number, and < is the one before.
    # peephole turns %ok0 from true to false, and so %x0 from 1 to 2.
    steps() { awk 'BEGIN {
      print "func @main(%n: int) -> int\n%less: bool = lt %n, 0\n%ok0: bool = not %less"
      print "%x0: int = select %ok0, 1, 2"
      for (i = 0; i <= ARGV[1]; i++) {
        s = ARGV[i == ARGV[1] ? 2 : 3 + i % (ARGC - 3)]
        gsub("<", i, s); gsub("#", i + 1, s); gsub(" / ", "\n", s); print s
      }
    }' "$@"; }

### Bug 1: a chain of short-circuit checks keeps every branch
**Input:** `ok = ok && n < i`, 1,000 times, as a compiler would write it.

    steps 1000 '%r: int = select %ok<, 1, 0 / ret %r' \
      'branch %ok<, ^t#, ^j#(false) / ^t#: / %c#: bool = lt %n, # / jump ^j#(%c#) / ^j#(%ok#: bool):' |
      whittle reduce - --pass peephole

**The right answer** is about 5 instructions. SPEC.md promises a tiny example, and the failure needs none of the checks. With a `select` in place of each branch, it reaches 5 in 136 tests.

**What it did:** `6007 -> 6006 instructions in 10,000 tests`, and exit 3. With `--budget 1000000` it ends as minimal at 3,005 instructions, after 37,221 tests. Even 20 checks end as minimal at 65. With 30,000 it takes 119 seconds to remove 2 of 180,007 instructions.

A flag that's kept as an int does no better, with no branch at all. This stays at 2,006 instructions for the whole budget, and with 20 steps it ends as minimal at 45 of 46:

    steps 1000 'ret %x<' '%c#: bool = eq %x<, 1 / %x#: int = select %c#, 1, 0' |
      whittle reduce - --pass peephole

### Bug 2: nothing is cut from a sum whose total is sometimes the second input
**Input:** a sum of 3,000 squares, which takes turns between `total + square` and `square + total`.

    steps 3000 'ret %x<' '%t#: int = mul #, # / %x#: int = add %x<, %t#' \
      '%t#: int = mul #, # / %x#: int = add %t#, %x<' | whittle reduce - --pass peephole

**The right answer** is 5 instructions in few tests, as SPEC.md promises, and README.md says that chains of arithmetic are shortened. With either order throughout, the same sum takes at most 63 tests.

**What it did:** `6006 -> 6006 instructions in 10,000 tests`, and exit 3. With a larger budget it reaches 5 after 35,858 tests. With 100,000 squares it takes 129 seconds to remove none of 200,006 instructions, where one order takes under a second to leave 5.

Bad output has the same trouble. When `fold`'s `eq %n, %n` goes through 3,000 steps of `select true, X, false`, it shrinks to 5 in 61 tests. If a random half are `select false, false, X`, the budget ends at 2,237.

### Bug 3: `--keep` refuses two folders that it could write to
**Input,** with the ticket's zero.w:

    mkdir whittle-trial; whittle reduce zero.w --pass fold --keep .
    whittle reduce zero.w --pass fold --keep new/../kept

**The right answer** is a search that keeps 6.w and 4.w. README.md says that other files in the folder are left alone, and that a missing folder is made with any above it.

**What it did:** both exit with 2 before any test. The first says `".": it's a folder`, and the second says `access is denied`, and blames package.stet.

### For the owner to decide
- **A small program with loops can take minutes at the default steps.** The one below has 1,008 instructions, and returns within 3,000 steps. Its search takes 166 seconds. With `--steps 10000`, the same tests and the same example take 1 second. README.md doesn't suggest a smaller `--steps`.
- **NOTES.md's exception for the wrong run's exact number is wider than it says,** since it needs no call. The same program ends its budget at 809 instructions, and one with 10 loops ends as minimal at 89 of 108.

      steps 100 '%d: int = sub %x<, 1010651074 / %q: int = div 1, %d / ret 0' \
        'jump ^l#(%x<, 0) / ^l#(%a#: int, %i#: int): / %m#: int = mul %a#, 31
        %x#: int = add %m#, %i# / %j#: int = add %i#, 1 / %c#: bool = lt %j#, 3
        branch %c#, ^l#(%x#, %j#), ^o# / ^o#:' | whittle reduce - --pass peephole

### What was tried, and held
- 5,000 programs from a generator of structured code, with nested loops, loops with two entries, short-circuit conditions, early returns, mutual recursion and shuffled blocks. All 6,505 reductions ended as minimal, with the input's error. Of the 539 for `peephole`, 13 were left with over 30 instructions, and the largest with 106.
- `generate` in other shapes, from one function of 200,000 blocks to 150,000 functions of one. Each failure shrank to at most 14 instructions within 7 seconds.
- A wrong number carried through 1,000 like steps of 15 kinds, such as loops, forks, guards and calls of a helper: in one function, down a chain of calls and back up one. Each shrank to at most 6 instructions.
- A text one byte under 4 GiB, nearly all comment, is reduced, and one of 4 GiB is refused. An endless recursion with a billion steps ends in 2 seconds, and takes 4 GB, as README.md warns.
- Odd numerals, a file given twice over, input from a named pipe or a process substitution, and `-o` as a link or an appended standard output. `--keep` through a link, with a name that isn't UTF-8, or with a link at a candidate's name changed no other file.

Not tried: a power cut, a full disk, a folder without write permission, and 4 GiB of real instructions.
