#!/bin/sh
# Runs the built program, $PROGRAM, on real files and pipes. It starts in an empty folder.
set -eu

"$PROGRAM" generate --functions 200 -o big
"$PROGRAM" convert big --binary | "$PROGRAM" convert - | diff big -

# A minimal example can't be reduced any further.
"$PROGRAM" reduce - --pass cse < big > tiny
"$PROGRAM" reduce tiny --pass cse | diff tiny -

# A link to the input is no way to overwrite it.
cp big before
ln -s big link
code=0
"$PROGRAM" reduce big --pass cse -o link 2> err || code=$?
[ "$code" = 2 ]
grep -q 'would overwrite the input' err
diff before big
