#!/bin/sh
# Tries the commands' input and output with links, redirections, pipes and devices.
. "$(dirname "$0")/helpers.sh"

# A seed has to give the same program in every version, and that survives a pipe in either form.
new_section
[ "$(cksum < big)" = '2703619510 119276' ]
"$PROGRAM" convert big --binary | "$PROGRAM" convert - | diff big -

# Reducing this minimal example again changes nothing.
new_section
"$PROGRAM" reduce tiny --pass cse | diff tiny -

# Neither a link nor a redirection is a way to write over the input.
new_section
cp big before
ln -s big link
ln big twin

# Usage: refuses ARGUMENTS. The input, big, has to be left as it was.
refuses() {
  exits 2 "$@" 2> err
  grep -q 'would overwrite the input' err
  cmp before big >&2
}

for command in 'reduce --pass cse' 'convert --binary'; do
  refuses $command big -o link
  refuses $command big -o twin
  refuses $command - -o big < big
  refuses $command - -o link < big
  refuses $command - -o big <> big
done

# Nor can any command that reads a file print to it, on either stream. If the refusal itself would
# go there, the exit code is all that it can give.
for command in 'reduce --pass cse' 'convert --binary' 'run --pass cse' exec; do
  for input in big link '- < big'; do
    for printing in '>> big' '1<> twin'; do eval "refuses $command $input $printing"; done
    for printing in '2>> big' '2<> twin' '>> big 2>&1'; do
      eval "exits 2 $command $input > /dev/null $printing"
      cmp before big
    done
  done
done

# Other redirections still work, even if all the streams are one device, as they are at a terminal.
new_section
"$PROGRAM" reduce - --pass cse -o tiny < big
"$PROGRAM" convert - < /dev/null > /dev/null 2>&1

# Each command says so if its output is lost, whatever it would have exited with.
new_section
for command in 'run big --pass cse' 'run tiny --pass dce' 'reduce big --pass cse' 'convert big' \
    'exec big' passes cuts generate; do
  exits 2 $command > /dev/full 2> err
  grep -q 'the disk is full' err
done

# No test is spent on a search whose result has nowhere to go. Only the refusal is printed.
new_section
mkdir folder
ln -s nowhere/tiny dangling
ln -s loop loop
for out in nowhere/tiny folder folder/ new/ big/tiny dangling loop /proc/tiny "$(printf %0300d 0)"; do
  exits 2 reduce big --pass cse --verbose -o "$out" 2> err
  has_no_search err
done

# Looking at the output first leaves no trace.
new_section
mkdir folder
echo kept > folder/old
exits 1 reduce tiny --pass dce -o folder/old
exits 1 reduce tiny --pass dce -o folder/new
[ "$(ls -A folder)" = old ]
[ "$(cat folder/old)" = kept ]

# Nor does it end a pipe before the example is in it.
new_section
mkfifo pipe
timeout 60 cat pipe > piped &
timeout 60 "$PROGRAM" reduce big --pass cse -o pipe
wait
cmp tiny piped
"$PROGRAM" reduce big --pass cse -o /dev/stdout > printed
cmp tiny printed
