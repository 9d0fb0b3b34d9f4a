# Notes

## Open questions
- SPEC.md doesn't say what "smaller" is. Here it's fewer instructions, then fewer operands, then fewer operands that aren't constants, and then shorter constants.
- SPEC.md doesn't say when two errors are the same. Here they are if their messages are, and no message has a position or a name in it, since every cut changes those.
- SPEC.md doesn't say what a failure of a pass is. Here it's a crash, or output that isn't well formed. Nothing runs the bytecode, so wrong code that's well formed isn't a failure.

## Rules that must always hold
1. The pass is never given a program that isn't well formed.
2. The example that I get fails with the same error as the program that I gave.
3. A candidate is only accepted if it's smaller, so I never get back more than I gave.
4. If I'm told that the example is minimal, no single cut makes it smaller and keeps the error.
5. No candidate is tested twice, and no more are tested than my budget allows.
6. My input file is never changed, and a program means the same after it's written and read back.
