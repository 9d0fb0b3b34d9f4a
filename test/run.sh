#!/bin/sh
# Runs the built program, $PROGRAM, on real files and pipes. It starts in an empty folder.
set -eu

# A seed has to give the same program in every version.
"$PROGRAM" generate --functions 200 -o big
[ "$(cksum < big)" = '2703619510 119276' ]
"$PROGRAM" convert big --binary | "$PROGRAM" convert - | diff big -

# Reducing this minimal example again changes nothing.
"$PROGRAM" reduce - --pass cse < big > tiny
"$PROGRAM" reduce tiny --pass cse | diff tiny -

# Usage: refuses ARGUMENTS. The input, big, has to be left as it was.
refuses() {
  code=0
  "$PROGRAM" "$@" 2> err || code=$?
  [ "$code" = 2 ]
  grep -q 'would overwrite the input' err
  cmp before big >&2
}

# Neither a link nor a redirection is a way to write over the input.
cp big before
ln -s big link
ln big twin
for command in 'reduce --pass cse' 'convert --binary'; do
  refuses $command big -o link
  refuses $command big -o twin
  refuses $command - -o big < big
  refuses $command - -o link < big
  refuses $command - -o big <> big
done

# Nor can any command that reads a file print to it, on either stream. If the refusal itself would
# go there, the exit code is all that it can give.
for command in 'reduce --pass cse' 'convert --binary' 'run --pass cse' exec; do
  for input in big link '- < big'; do
    for printing in '>> big' '1<> twin'; do eval "refuses $command $input $printing"; done
    for printing in '2>> big' '2<> twin' '>> big 2>&1'; do
      code=0
      eval '"$PROGRAM"' "$command $input > /dev/null $printing" || code=$?
      [ "$code" = 2 ]
      cmp before big
    done
  done
done

# Other redirections still work, even if all the streams are one device, as they are at a terminal.
"$PROGRAM" reduce - --pass cse -o tiny < big
"$PROGRAM" convert - < /dev/null > /dev/null 2>&1

# Each command says so if its output is lost, whatever it would have exited with.
for command in 'run big --pass cse' 'run tiny --pass dce' 'reduce big --pass cse' 'convert big' \
    'exec big' passes cuts generate; do
  code=0
  "$PROGRAM" $command > /dev/full 2> err || code=$?
  [ "$code" = 2 ]
  grep -q 'the disk is full' err
done

# No test is spent on a search whose result has nowhere to go. Only the refusal is printed.
mkdir folder
ln -s nowhere/tiny dangling
ln -s loop loop
for out in nowhere/tiny folder folder/ new/ big/tiny dangling loop /proc/tiny "$(printf %0300d 0)"; do
  code=0
  "$PROGRAM" reduce big --pass cse --verbose -o "$out" 2> err || code=$?
  [ "$code" = 2 ]
  if grep -E '^(cse:|test )' err; then exit 1; fi
done

# Looking at the output first leaves no trace, and doesn't end a pipe before the example is in it.
echo kept > folder/old
"$PROGRAM" reduce tiny --pass dce -o folder/old || [ $? = 1 ]
"$PROGRAM" reduce tiny --pass dce -o folder/new || [ $? = 1 ]
[ "$(ls -A folder)" = old ]
[ "$(cat folder/old)" = kept ]
mkfifo pipe
timeout 60 cat pipe > piped &
timeout 60 "$PROGRAM" reduce big --pass cse -o pipe
wait
cmp tiny piped
"$PROGRAM" reduce big --pass cse -o /dev/stdout > printed
cmp tiny printed

# A kept file isn't replaced if it's the input, by name, by a link or by a redirection.
"$PROGRAM" reduce big --pass cse --keep runs/first | cmp tiny -
last=runs/first/$(ls -A runs/first | sort -n | head -n 1)
cmp tiny "$last"
cp big "$last"
ln -s "$last" latest
for input in "$last" latest -; do
  "$PROGRAM" reduce "$input" --pass cse --keep runs/first < "$last" > example 2> err
  cmp tiny example
  [ "$(grep -c 'skipped .* would overwrite the input' err)" = 1 ]
  cmp big "$last"
done

# Nor is a link in the folder a way to write over another file.
mv "$last" runs/first/other
ln -s other "$last"
code=0
"$PROGRAM" reduce big --pass cse --keep runs/first || code=$?
[ "$code" = 2 ]
cmp big runs/first/other

# Whatever else is in the folder makes no difference and is left alone, even under the names that
# whittle would try the folder with.
"$PROGRAM" reduce big --pass cse --keep empty > plain 2>&1
for make in mkdir mkfifo 'cp ../big' 'ln -s ../big' 'ln -s nowhere' 'ln -s .'; do
  mkdir mine
  for name in whittle-trial whittle-trial-1 whittle-trial-2 .whittle-trial notes; do
    (cd mine && $make "$name")
  done
  ls -Ail mine | sed 1d > listing
  "$PROGRAM" reduce big --pass cse --keep mine 2>&1 | diff plain -
  for file in $(ls empty); do cmp "empty/$file" "mine/$file"; rm "mine/$file"; done
  ls -Ail mine | sed 1d | diff listing -
  rm -r mine
done

# No test is spent if the folder can't be made or written to.
for folder in big big/kept dangling loop /proc/kept /proc/sys; do
  code=0
  "$PROGRAM" reduce big --pass cse --verbose --keep "$folder" 2> err || code=$?
  [ "$code" = 2 ]
  grep -q "$folder" err
  if grep -E '^(cse:|test )|package.stet' err; then exit 1; fi
done

# Usage: climbs_from_nowhere FOLDER. It has to be refused with just this message.
climbs_from_nowhere() {
  code=0
  "$PROGRAM" reduce big --pass cse --verbose --keep "$1" > err 2>&1 || code=$?
  [ "$code" = 2 ]
  echo "whittle: \"$1\": a folder before \"..\" doesn't exist" | diff - err
  [ ! -e new ]
  [ ! -e kept ]
}

for folder in new/../kept new/../kept/ ./new//.././kept new/../folder new/sub/../../kept new/.. \
    folder/../new/../kept folder/new/../../kept dangling/../kept "$PWD/new/../kept"; do
  climbs_from_nowhere "$folder"
done

# From a folder that exists, ".." leads where the system says.
mkdir folder/sub
ln -s folder/sub below
for folder in folder/../a folder/../b/c/d below/../e below/.. "$PWD/folder/../f/"; do
  "$PROGRAM" reduce big --pass cse --keep "$folder" 2>&1 | diff plain -
  for file in $(ls empty); do cmp "empty/$file" "$folder/$file"; done
done
