#!/bin/sh
# Tries --keep with links, pipes and odd paths.
. "$(dirname "$0")/helpers.sh"

# Keeps a search in runs/first, and sets $last to the file that has its example.
keep_a_search() {
  "$PROGRAM" reduce big --pass cse --keep runs/first | cmp tiny -
  last=runs/first/$(ls -A runs/first | sort -n | head -n 1)
  cmp tiny "$last"
}

# Usage: keeps_as_usual FOLDER. A search has to print and keep just what it does with a new folder,
# which is left in usual.
keeps_as_usual() {
  rm -rf usual
  "$PROGRAM" reduce big --pass cse --keep usual > printed 2>&1
  "$PROGRAM" reduce big --pass cse --keep "$1" 2>&1 | diff printed -
  for file in $(ls usual); do cmp "usual/$file" "$1/$file"; done
}

# A kept file isn't replaced if it's the input, by name, by a link or by a redirection.
new_section
keep_a_search
cp big "$last"
ln -s "$last" latest
for input in "$last" latest -; do
  "$PROGRAM" reduce "$input" --pass cse --keep runs/first < "$last" > example 2> err
  cmp tiny example
  [ "$(grep -c 'skipped .* would overwrite the input' err)" = 1 ]
  cmp big "$last"
done

# Nor is a link in the folder a way to write over another file.
new_section
keep_a_search
cp big runs/first/other
ln -sf other "$last"
exits 2 reduce big --pass cse --keep runs/first
cmp big runs/first/other

# Whatever else is in the folder makes no difference and is left alone, even under the names that
# whittle would try the folder with.
for make in mkdir mkfifo 'cp ../big' 'ln -s ../big' 'ln -s nowhere' 'ln -s .'; do
  new_section
  mkdir mine
  for name in whittle-trial whittle-trial-1 whittle-trial-2 .whittle-trial notes; do
    (cd mine && $make "$name")
  done
  ls -Ail mine | sed 1d > listing
  keeps_as_usual mine
  for file in $(ls usual); do rm "mine/$file"; done
  ls -Ail mine | sed 1d | diff listing -
done

# No test is spent if the folder can't be made or written to.
new_section
ln -s nowhere/tiny dangling
ln -s loop loop
for folder in big big/kept dangling loop /proc/kept /proc/sys; do
  exits 2 reduce big --pass cse --verbose --keep "$folder" 2> err
  grep -q "$folder" err
  has_no_search err
  if grep package.stet err; then exit 1; fi
done

# A folder that climbs out of a missing one is refused with just this message.
new_section
mkdir folder
ln -s nowhere/tiny dangling
for folder in new/../kept new/../kept/ ./new//.././kept new/../folder new/sub/../../kept new/.. \
    folder/../new/../kept folder/new/../../kept dangling/../kept "$PWD/new/../kept"; do
  exits 2 reduce big --pass cse --verbose --keep "$folder" > err 2>&1
  echo "whittle: \"$folder\": a folder before \"..\" doesn't exist" | diff - err
  [ ! -e new ]
  [ ! -e kept ]
done

# With several names after the "..", it's refused before any test too, but as a denial.
new_section
exits 2 reduce big --pass cse --verbose --keep new/../a/b 2> err
grep -q 'access is denied' err
has_no_search err
[ ! -e new ]
[ ! -e a ]

# From a folder that exists, ".." leads where the system says.
new_section
mkdir -p folder/sub
ln -s folder/sub below
for folder in folder/../a folder/../b/c/d below/../e below/.. "$PWD/folder/../f/"; do
  keeps_as_usual "$folder"
done
