#!/bin/sh
# Runs the built program, $PROGRAM, on the bays that take longest with --idle. Hill climbs found
# them, and a separate solver, which weighs every plan, gave their answers.
set -eu

# Usage: expect_plan SECONDS MOVES ROWS ARGUMENT...
# The limit is on the processor's time, so that other work on the machine doesn't count.
expect_plan() {
  seconds=$1
  expected="$2 | $3"
  shift 3
  (ulimit -t "$seconds" && exec "$PROGRAM" "$@") > out
  moves=$(sed -n 's/^  move .* from stack \(.*\) to stack \(.*\)$/\1>\2/p' out | paste -sd ' ' -)
  rows=$(sed -n '/^moves allowed/,/^$/p' out | awk 'NR > 1 && NF { print $2 }' | paste -sd ' ' -)
  [ "$moves | $rows" = "$expected" ] || {
    echo "$*: expected '$expected', but got '$moves | $rows'"
    exit 1
  }
}

# Up to six stacks, with a height limit of up to five, may take 10 seconds.
cat > ten <<'END'
height 5
stack A:1 B:7 C:5
stack D:1 E:11 F:8
stack G:1 H:3
stack I:1 J:12
END
expect_plan 10 '4>1 4>3 1>4 2>4 1>4' '81/8 115/12 37/4 23/3 143/24 14/3' ten -i 5 -a 2

cat > eleven <<'END'
height 5
stack A:1 B:8 C:6 D:5 E:4
stack F:1
stack G:1 H:11 I:9 J:1
stack K:3
END
expect_plan 10 '1>3 1>4 2>4 1>2 3>2' '43/4 39/4 35/4 97/12 15/2 13/2' eleven -i 5

cat > six_stacks <<'END'
height 5
stack A:5
stack B:3
stack
stack C:1 D:9 E:8 F:7 G:6
stack H:4
stack I:2 J:12
END
expect_plan 10 '2>1 4>1 4>1 4>2 1>2' '8 7 6 5 4 3' six_stacks -i 5 -a 1

cat > tall <<'END'
height 8
stack A:1 B:9 C:7 D:4
stack E:1 F:5 G:3
stack H:1 I:10
stack J:2
END
expect_plan 50 '4>3 1>4 1>4 2>4 3>4' '229/24 26/3 31/4 85/12 6 61/12' tall -i 5 -a 1

# The slowest. Nearly all its time goes to the arrival's table, after the move.
cat > slowest <<'END'
height 10
stack
stack A:4 B:6 C:8 D:10 E:12 F:14 G:18 H:4 I:4
stack J:4
stack
END
expect_plan 50 '2>1' '175/24 53/8' slowest -i 1

# This answer is by hand. With room to spare, the box in tier n moves once, unless it's the first of
# n, so taking it off saves 1 - 1/n. It has to go on an empty stack, and the first ones are used.
{
  echo 'height 11'
  yes stack | head -n 100000
  echo 'stack A:1 B:1 C:1 D:1 E:1 F:1 G:1 H:1 I:1 J:1'
} > wide
expect_plan 50 '100001>1 100001>2 100001>3 100001>4 100001>5' \
  '17819/2520 15551/2520 1479/280 617/140 71/20 163/60' wide -i 5 -a 1
