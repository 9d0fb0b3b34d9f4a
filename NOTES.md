# Notes

There are no open questions. The limits that a user can meet are in README.md.

## Rules that must always hold
1. The pass is never given a program that isn't well formed.
2. The example that I get fails with the same error as the program that I gave. So does each file that a search keeps, and that file is whole, even if whittle is killed.
3. A candidate is only accepted if it's smaller, so I never get back more than I gave.
4. If I'm told that the example is minimal, no single cut makes it smaller and keeps the error.
5. No candidate is tested twice in a search, and no more are tested than my budget allows. The first run of the pass, on the input, isn't charged to the budget. Nor is a candidate that was rejected before.
6. The file that I name or redirect as the input is never changed.
7. A program means the same after it's written and read back.
8. An example of wrong code returns when I `exec` it with the same steps. Shrinking never trades my bug for a program that itself divides by zero or doesn't end.
9. With its faults turned off, no pass is ever accused of wrong code.
10. No program, however it loops or recurses, crashes or hangs whittle, apart from the limit on memory that README.md gives.
11. While a crash or bad output is shrunk, no candidate is run and no cut for wrong code is tried, so it spends no tests or time on them. `-v` then says "no failure" of a candidate that has wrong code.
12. The same input, pass, budget and steps always give the same example, in the same tests, with or without `--keep`.

## Other rules
**Programs**
- A name is made of ASCII letters, digits, `_`, `.` and `-`, so `func @f -> int` needs its space before the arrow.
- A count of instructions includes each function's and block's header, and each parameter.
- A step is counted before its instruction runs, so a `div` by zero that's one step past the limit runs out of steps. `--steps 0` is allowed.
- `generate --runnable` needs `--blocks` of at least 3 for a loop and 5 for another branch, and two functions for a call.

**Errors**
- Two errors are the same if their messages are. No message has a position or a name in it, since every cut changes those.
- If a pass's output has several defects, its error is the first that the verifier finds.
- `peephole` only matches a constant that's written as the second input, so it leaves `mul 2, X` alone.

**Cuts**
- "Smaller" is fewer instructions, then fewer operands, then fewer operands that aren't constants, and then shorter constants.
- Any function can be dropped, and an empty program is well formed. If the first is dropped, a run starts at the next.
- The value that a result or a parameter last had is the last that it was given, in any call, in the run of the program before the pass. One that was never given any has none. That run isn't a test.
- The value before a result in its chain is the input of its type that has the most instructions behind it, wherever that's written. It may be reached by way of the other type, and a block's parameter takes in its arguments and the conditions that choose between them. `forward_chain` leaves a chain's first step alone.
- `call_directly` and `call_at_corner` take the place of the outermost function on the way that returns the same type. Of several sites in one test, only the one whose call was deepest is cut. `call_at_corner` repeats the last call in which a comparison tied or a product wrapped, unless that was its function's last.

**Files and streams**
- The output may not be the input file, even by a link or a redirection, as in `- -o f < f` or `f >> f`. Nor may standard error, and then the exit code is 2 with no message. A mistake in the command line is still reported there, since the input isn't known yet.
- The `--keep` folder is made before `-o` is tried and the input is read, and it's left there even if there's no search. So `-o` may be inside it. `-o` may replace a file, even one that `--keep` has just saved.
- If `--help` can't be printed, the exit code is 101. If the reader of standard output has gone, as after `| head`, it's 141.
