#!/bin/sh
# Runs the built program, $PROGRAM, with --save on a real disk.
set -eu

# Usage: expect_exit CODE ARGUMENT...
expect_exit() {
  expected=$1
  shift
  code=0
  timeout 50 "$PROGRAM" "$@" > out 2> errors || code=$?
  [ "$code" = "$expected" ] || { echo "$*: expected $expected, but got $code"; cat errors; exit 1; }
}

# A link stays a link, and the file that it leads to is replaced.
mkdir yard
printf 'height 3\nstack A:1 B:2 C:1\nstack D:1 E:3\nstack F:2\n' > yard/bay
ln -s yard/bay link
expect_exit 0 link --idle 2 --arrival G:3 --save link
printf 'height 3\nstack A:1 B:2 C:1\nstack G:3\nstack F:2 E:3 D:1\n' > expected
cmp expected yard/bay
[ -L link ]

for path in yard/bay/left.bay nowhere/left.bay yard; do
  expect_exit 2 yard/bay --truck C --save "$path"
  [ ! -s out ]
  grep -qF "$path" errors
done

# Usage: wide_bay LAST_STACK FIRST_STACK...
wide_bay() {
  last=$1
  shift
  echo 'height 11'
  for container in "$@"; do echo "stack $container"; done
  yes stack | head -n $((100000 - $#))
  echo "stack $last"
}

# The widest bay of test/idle.sh. A write that stops partway leaves the old file, and no other.
wide_bay 'A:1 B:1 C:1 D:1 E:1 F:1 G:1 H:1 I:1 J:1' > yard/bay
cp yard/bay expected
(ulimit -f 8 && expect_exit 2 yard/bay --truck J --arrival K:1 --save yard/bay)
cmp expected yard/bay
[ "$(ls -A yard)" = bay ]

# Its empty stacks are all saved, though the search leaves most of them out.
expect_exit 0 yard/bay --idle 5 --arrival K:1 --save yard/bay
wide_bay 'A:1 B:1 C:1 D:1 E:1' J:1 I:1 H:1 G:1 F:1 K:1 > expected
cmp expected yard/bay
