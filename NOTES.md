# Notes

## Open questions
- SPEC.md doesn't say what "smaller" is. Here it's fewer instructions, then fewer operands, then fewer operands that aren't constants, and then shorter constants.
- SPEC.md doesn't say when two errors are the same. Here they are if their messages are, and no message has a position or a name in it, since every cut changes those.
- SPEC.md doesn't say what a failure of a pass is. Here it's a crash, or output that isn't well formed. Nothing runs the bytecode, so wrong code that's well formed isn't a failure.
- SPEC.md asks for a tiny example, but only promises that no single cut shrinks it. If `cse` fails only because two chains of 200 multiplications are equal, the minimal example has 408 instructions. A cut that shortens both at once would help, and there's none. Is one wanted?
- SPEC.md doesn't say whether `-o` may replace a file. Here it does, so `cat f | whittle reduce - -p cse -o f` replaces f, since a pipe doesn't show where its data came from. The alternative is to refuse any file that exists, without a `--force`.

## Rules that must always hold
1. The pass is never given a program that isn't well formed.
2. The example that I get fails with the same error as the program that I gave.
3. A candidate is only accepted if it's smaller, so I never get back more than I gave.
4. If I'm told that the example is minimal, no single cut makes it smaller and keeps the error.
5. No candidate is tested twice, and no more are tested than my budget allows.
6. The file that I name or redirect as the input is never changed, and a program means the same after it's written and read back.

## Other rules
- The first run of the pass, on the input, isn't charged to the budget. Nor is a candidate that was rejected before.
- If a pass's output has several defects, its error is the first that the verifier finds.
- Names and comments aren't kept. Functions, blocks and values are numbered in order.
- A name is made of ASCII letters, digits, `_`, `.` and `-`, so `func @f -> int` needs its space before the arrow.
- A count of instructions includes each function's and block's header, and each parameter.
- No function is special, so any can be dropped, and an empty program is well formed.
- The output may not be the input file, even by a link or a redirection, as in `- -o f < f` or `f >> f`. Nor may standard error, and then the exit code is 2 with no message. A mistake in the command line is still reported there, since the input isn't known yet.
- An `-o` that's a pipe or a device isn't tried before the search, and a full disk is only found after it. Then the example is lost.
- If `--help` can't be printed, the exit code is 101. If the reader of standard output has gone, as after `| head`, it's 141.
- An input file has to be under 4 GiB, since positions have 32 bits.
- The same input, pass and budget always give the same example.
- Nothing is written if a run is interrupted, and rejected candidates aren't remembered from one run to the next.
