#!/bin/sh
# Runs the built program, $PROGRAM, on real files and pipes. It starts in an empty folder.
set -eu

"$PROGRAM" generate --functions 200 -o big
"$PROGRAM" convert big --binary | "$PROGRAM" convert - | diff big -

# A minimal example can't be reduced any further.
"$PROGRAM" reduce - --pass cse < big > tiny
"$PROGRAM" reduce tiny --pass cse | diff tiny -

# Usage: refuses ARGUMENTS. The input, big, has to be left as it was.
refuses() {
  code=0
  "$PROGRAM" "$@" 2> err || code=$?
  [ "$code" = 2 ]
  grep -q 'would overwrite the input' err
  cmp before big >&2
}

# Neither a link nor a redirection is a way to write over the input.
cp big before
ln -s big link
ln big twin
for command in 'reduce --pass cse' 'convert --binary'; do
  refuses $command big -o link
  refuses $command big -o twin
  refuses $command - -o big < big
  refuses $command - -o link < big
  refuses $command - -o big <> big
  refuses $command big >> big
  refuses $command - < big >> big
done
refuses run big --pass cse >> big
"$PROGRAM" reduce big --pass cse -o tiny 2>> big || true
cmp before big

# Other redirections still work, even if both streams are one device, as they are at a terminal.
"$PROGRAM" reduce - --pass cse -o tiny < big
"$PROGRAM" convert - < /dev/null > /dev/null
