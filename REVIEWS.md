# Reviews

## 2027-01-07, at 36f449f
Two bugs, in both of which a chain of calls with wrong code doesn't shrink. NOTES.md's exception doesn't cover them, since the number is right all the way down, and only the last function has the fault. No example or kept file was ever ill formed, or had another error.

Both inputs come from this shell function:

    # Usage: chain N TYPE 'ARGUMENTS'. Each function adds 3, calls the next and checks its answer.
    chain() { awk -v N="$1" -v T="$2" -v A="$3" 'BEGIN {
      print "func @main() -> int"
      for (k = 1; k <= split(A, a); k++) print "%r" k ": int = call @f0(" a[k] ")\nprint %r" k
      print "ret 0"
      for (i = 0; i <= N; i++) {
        t = i ? T : "int"
        print "func @f" i "(%x: int) -> " t
        if (i == N) print "%less: bool = lt %x, " 7 + 3 * N "\n%ok: bool = not %less"
        else {
          print "%y: int = add %x, 3\n%r: " T " = call @f" i + 1 "(%y)"
          print "%ok: bool = " (T == "int" ? "eq %r, 1" : "copy %r")
        }
        print "branch %ok, ^yes, ^no\n^yes:\nret " (t == "int" ? 1 : "true")
        print "^no:\nret " (t == "int" ? 0 : "false")
      }
    }'; }

### Bug 1: a chain of bool functions under an int function stays huge
**Input:** `chain 1000 bool 7 | whittle reduce - --pass peephole`

**The right answer** is about a dozen instructions. SPEC.md promises a tiny example, and README.md said that an exact number passed down through 1,000 functions shrinks to 12. The same chain with ints, `chain 1000 int 7`, does so in 74 tests.

**What it did:** `10013 -> 8013 instructions in 10,000 tests`, and exit 3. More budget doesn't help: with `--budget 1000000` it ends as minimal at 7,012 instructions, after 35,231 tests. With 30,000 functions it takes 132 seconds to leave 240,013 of 300,013, where the ints take 1 second to leave 12.

### Bug 2: nothing is cut if a chain's failing call isn't its last
**Input:** `chain 1000 int '7 9' | whittle reduce - --pass peephole`. The chain is called twice, and only the first call goes wrong.

**The right answer** is 12 instructions in few tests, as SPEC.md promises. With the calls swapped, `chain 1000 int '9 7'`, that takes 81 tests.

**What it did:** `10015 -> 10015 instructions in 10,000 tests`, and exit 3. With a larger budget it reaches 12 after 16,653 tests. With 30,000 functions it takes 164 seconds to remove none of 300,015 instructions, where the swapped calls take under a second to leave 12.

### For the owner to decide
Each was tried, and could hurt a user. All but the first are in README.md or NOTES.md.
- `reduce zero.w -p fold --keep k > k/6.w`, with the ticket's zero.w, loses the final example and exits with 0. A candidate replaces the file that standard output goes to. The example is still in k/4.w.
- Going on from a kept file in the same folder can stop the search, as NOTES.md's open question says. It happened at the first try: README's runs.wb with `--keep r --budget 80`, and then `reduce r/6.w -p peephole --keep r`, exits with 2 and no example.
- In a folder that two searches have used, the lowest number may be the other's. After `fold` and then `cse` on README's huge.wb, it's 4.w, on which `cse` doesn't fail.
- With `--keep .`, an input that's a link to a file outside the folder is refused. The message tells the user to edit package.stet.
- A kill during a save leaves a hidden, unfinished file. 3 of 40 interrupted runs did.
- Without `--keep`, a final write that fails loses the whole search.
- `cat f | whittle reduce - -p fold -o f` replaces f.
- Two matching chains of 200 additions for `cse` go from 412 instructions to 408, in 10,174 tests.

### What was tried, and held
- 12,000 generated programs with `peephole`'s patterns mixed in. `exec` agreed with an independent interpreter, steps included, and text and binary read back the same.
- Their 7,285 reductions, over all five passes and all four kinds of wrong code. Each ended as minimal, with its error and at most 30 instructions, and each example of wrong code returned. 1,043 were repeated with `--keep`: the tests and the example were the same, and each file had the right name and error.
- 24,000 damaged or truncated files, an empty one, CR LF, the extreme numbers, and the largest budget and steps. Nothing panicked.
- 100,000 parameters, long checksums and recurrences, a state machine, and loops of millions of steps. Each shrank to at most 14 instructions within 5 seconds.
- `--keep` with odd names, links, pipes, closed streams, 40 kills and interrupts, four searches in one folder at once, a limit on file size, and the folder or the input removed during the search.

Not tried: a power cut, an input near 4 GiB, recursion with `--steps` in the billions, and a folder without write permission.
