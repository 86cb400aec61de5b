# Notes

## Open questions about the spec
There are none.

## Rules that must always hold
1. The crane can make the listed moves in order. Only a top container is ever lifted, no stack
   exceeds the height limit, and every container leaves exactly once: none is lost, copied or left
   buried with no way out. The moves leave just the bay that the later odds and advice are for.
2. Advice never relies on knowing which truck comes later within a batch.
3. The odds are exact. Follow the advice through every pickup order, count the lifts that aren't a
   container's final one, and you get just the odds that were printed.
4. No other way to place the moved boxes or the arrival has fewer expected extra lifts, and with
   `--idle N`, nor has any other plan of up to N idle moves.
5. If an arrival is put where it was advised to go, the bay is accepted, and its odds are just those
   that the advice gave.
6. A bay holds at most eleven containers: the brief's ten and one arrival. A twelfth is refused with
   its line number, whatever trucks are given. An arrival is told to use another bay if the one
   that's left after the trucks has eleven, or else if every stack is full, or else if some pickup
   order could then jam it.
7. The stacks that `--save` writes are just those that the crane leaves by following the printed
   advice.
8. A run that ends with exit code 1 or 2 has put nothing into the file that `--save` names. This is
   for a file, and not a stream such as `/dev/stdout`.
9. No option is dropped in silence, and nor is a container on a `stack` line, unless it follows a
   lone `#`.
10. Runs that name the same file as their bay and as FILE never undo each other's saves, however
    many there are.

## Other rules
The bay:
- A batch and the height limit are whole numbers from 1 up, and batches may skip numbers.
- A bay that some pickup order could jam is refused as too full, even with `--idle`, and even if a
  `--truck` would clear it. The message names a container that might not be dug out.
- A line of a bay's file ends at any of Unicode's line breaks, such as LF, CR LF or a lone CR.
- Any of Unicode's White_Space separates words and lets a `#` stand alone. A no-break space does,
  and a zero-width space doesn't.
- A `stack` line with a misplaced `#` is refused for that, whatever else is wrong with it.

Names:
- A name is unique in its bay, and may be in any alphabet. Capitals are told apart, and so are
  look-alike letters, such as the Latin `A` and the Cyrillic `А`.
- A letter such as Й is the same whether it's encoded as one character or two, and is saved as one.
- An arrival's name keeps the same rules as a name in the file, or it's a wrong option. It may be
  that of a container that one of this run's trucks has taken. One that's still in the bay is
  refused even without `--save`, or if the bay has no room.

The advice:
- Of two places with the same expected lifts, the better has the milder worst case: it's less likely
  to reach the highest number of lifts at which their odds differ. If the odds are the same too,
  it's the stack with the lower number.
- An idle move takes the top container of any stack to another stack that has room, and isn't an
  extra lift. A container may move more than once.
- Of two idle plans with the same expected lifts, the better has fewer moves, which may be none, and
  then the milder worst case. After that, at the first move where they differ, it lifts from the
  lower-numbered stack, or else sets down on the lower-numbered one.
- The arrival is stacked before the next truck comes, and its batch is known by then. It leaves with
  that batch, even if that's earlier than any in the bay. Stacking it isn't an extra lift.
- Telling an arrival to use another bay is advice, so the exit code is 0.
- The bay is drawn again, once, if there was a truck or an idle move.
- Fractions are exact. The decimals beside them are rounded half up, but a chance is never rounded
  to 0% or 100%. A number of lifts that can't happen has no row.

Saving:
- A saved file has the height limit and then each stack in order, with one space between words and
  LF after each line.
- A save that fails with a plain reason, such as a full disk, exits with 2. After any other error
  from the disk, it does so only if FILE is still the very file that it set out to replace, or a new
  FILE hadn't been written in full. Otherwise it's in doubt, even if it didn't go in.
