#!/bin/sh
# Runs the built program, $PROGRAM, on the largest bays.
set -eu

# Usage: expect_line LINE ARGUMENT...
expect_line() {
  line=$1
  shift
  timeout 50 "$PROGRAM" "$@" > out
  grep -qxF -- "$line" out || { echo "$*: expected '$line', but got:"; cut -c 1-100 out; exit 1; }
}

# Usage: tower EMPTY_STACKS BATCH...
tower() {
  empty_stacks=$1
  shift
  printf 'height 11\nstack'
  number=0
  for batch in "$@"; do
    number=$((number + 1))
    printf ' C%s:%s' "$number" "$batch"
  done
  echo
  yes stack | head -n "$empty_stacks"
}

# These two answers come from the search as it was before it had a bound, when it tried every place.
tower 3 1 1 1 1 1 1 1 1 1 1 > one_batch
expect_line 'Expected extra lifts: 19993/2100 (9.520), over 3,628,800 pickup orders' one_batch
tower 5 1 10 9 8 7 6 5 4 3 2 > ten_batches
expect_line 'Expected extra lifts: 13, over 1 pickup order' ten_batches

# With room to spare, the box in tier n moves once, unless it's the first of n: 10 - (1 + … + 1/10).
tower 100000 1 1 1 1 1 1 1 1 1 1 > wide
expect_line 'Expected extra lifts: 17819/2520 (7.071), over 3,628,800 pickup orders' wide
expect_line '  move C2 from stack 1 to stack 10' wide --truck C1
expect_line 'Next arrival, in batch 2: put it on stack 2' wide --arrival 2

# The same three with eleven containers. A separate, exhaustive solver gave the first two answers.
tower 3 1 1 1 1 1 1 1 1 1 1 1 > one_batch
expect_line 'Expected extra lifts: 21697/1925 (11.271), over 39,916,800 pickup orders' one_batch
tower 5 1 11 10 9 8 7 6 5 4 3 2 > eleven_batches
expect_line 'Expected extra lifts: 15, over 1 pickup order' eleven_batches
tower 100000 1 1 1 1 1 1 1 1 1 1 1 > wide
expect_line 'Expected extra lifts: 221209/27720 (7.980), over 39,916,800 pickup orders' wide
expect_line '  move C2 from stack 1 to stack 11' wide --truck C1
expect_line 'Next arrival, in batch 2: put it on stack 1' wide --truck C1 --arrival 2

# The slowest bays that hill climbs found. A separate, exhaustive solver checked each answer.
cat > slow <<'END'
height 11
stack A:2 B:8 C:14 D:20 E:12 F:10 G:8
stack H:2 I:18
stack
stack J:4
END
expect_line '21 or later           3  19/2 (9.500)' slow

cat > slower <<'END'
height 10
stack A:4 B:6 C:4 D:10 E:12 F:14 G:18 H:4
stack I:4
stack J:4
stack
END
expect_line '19 or later           4  157/24 (6.542)' slower

# A bay of eleven is slowest once a truck has come, since every arrival is then weighed.
cat > slowest <<'END'
height 10
stack A:4 B:6 C:8 D:10 E:12 F:14 G:18 H:4
stack I:4
stack J:4
stack K:1
END
expect_line '19 or later           4  53/8 (6.625)' slowest --truck K
