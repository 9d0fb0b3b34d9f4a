# Notes

## Open questions
- `--keep new/../a/b`, with no `new` and several names after the `..`, is refused with 2 before any test, but still says that access is denied and names package.stet. Within its limits, whittle can't tell that from `old/../a/b`, which it can make, until it has tried. Should it refuse both plainly, or be allowed to read the folders on the way?

## Rules that must always hold
1. The pass is never given a program that isn't well formed.
2. The example that I get fails with the same error as the program that I gave.
3. A candidate is only accepted if it's smaller, so I never get back more than I gave.
4. If I'm told that the example is minimal, no single cut makes it smaller and keeps the error.
5. No candidate is tested twice, and no more are tested than my budget allows.
6. The file that I name or redirect as the input is never changed, and a program means the same after it's written and read back.
7. An example of wrong code returns when I `exec` it with the same steps. Shrinking never trades my bug for a program that itself divides by zero or doesn't end.
8. With its faults turned off, no pass is ever accused of wrong code.
9. No program, however it loops or recurses, crashes or hangs whittle. But recursion has no limit of its own, so with `--steps` in the billions it can use up the memory.
10. Looking for wrong code costs a crash or bad output nothing: they shrink to the same examples as they would without it, in the same tests, and no slower.
11. Each file that a search keeps is whole, and fails with the same error as my program, even if whittle is killed.
12. A search that finishes gives the same example, in the same tests, with or without `--keep`.

## Other rules
- "Smaller" is fewer instructions, then fewer operands, then fewer operands that aren't constants, and then shorter constants.
- Two errors are the same if their messages are. No message has a position or a name in it, since every cut changes those.
- No cut shortens two matching chains at once.
- The cuts only see the run before the pass. So a failure that needs the wrong run's own exact number can stay large, even with no calls, as when that comes to a divisor of 0 after multiplications. So can a chain of calls whose number is already wrong as it goes down, if that goes through a loop in each function.
- A chain that a loop calls can stay large if only an earlier turn shows the fault, and a later one ties or wraps at the same instruction.
- `-o` may replace a file, even one that `--keep` has just saved.
- The `--keep` folder is made before `-o` is tried and the input is read. So `-o` may be inside it, and it's left there even if there's no search.
- A save fails if a symbolic link, a folder or a pipe has the candidate's name. No link inside the `--keep` folder is followed out of it, so an input or an `-o` that's behind one is refused before any test.
- A kill during a save may leave a hidden, unfinished file in that folder. It never has a kept file's name.
- A step is counted before its instruction runs, so a `div` by zero that's one step past the limit runs out of steps. `--steps 0` is allowed.
- While a crash or bad output is shrunk, no candidate is run. So `-v` says "no failure" of one that has wrong code.
- The value that a result or a parameter last had is the last that it was given, in any call, in the run of the program before the pass. One that was never given any has none. That run isn't a test.
- The value before a result in its chain is the input of its type that has the most instructions behind it, wherever that's written. It may be reached by way of the other type, and a block's parameter takes in its arguments and the conditions that choose between them. `forward_chain` leaves a chain's first step alone.
- `call_directly` and `call_at_corner` take the place of the outermost function on the way that returns the same type. Of several sites in one test, only the one whose call was deepest is cut. `call_at_corner` repeats the last call in which a comparison tied or a product wrapped, unless that was its function's last.
- `generate --runnable` needs `--blocks` of at least 3 for a loop and 5 for another branch, and two functions for a call.
- `peephole` only matches a constant that's written as the second input, so it leaves `mul 2, X` alone.
- The first run of the pass, on the input, isn't charged to the budget. Nor is a candidate that was rejected before.
- If a pass's output has several defects, its error is the first that the verifier finds.
- Names and comments aren't kept. Functions, blocks and values are numbered in order.
- A name is made of ASCII letters, digits, `_`, `.` and `-`, so `func @f -> int` needs its space before the arrow.
- A count of instructions includes each function's and block's header, and each parameter.
- Any function can be dropped, and an empty program is well formed. If the first is dropped, a run starts at the next.
- The output may not be the input file, even by a link or a redirection, as in `- -o f < f` or `f >> f`. Nor may standard error, and then the exit code is 2 with no message. A mistake in the command line is still reported there, since the input isn't known yet.
- An `-o` that's a pipe or a device isn't tried before the search, and a full disk is only found after it. Then the example is lost.
- If `--help` can't be printed, the exit code is 101. If the reader of standard output has gone, as after `| head`, it's 141.
- An input file has to be under 4 GiB, since positions have 32 bits.
- The same input, pass, budget and steps always give the same example.
- A run that's interrupted leaves only what `--keep` has saved, and rejected candidates aren't remembered from one run to the next.
