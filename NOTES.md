# Notes

## Open questions about the spec
- Does rule 11 cover a stream, as in `--save /dev/stdout`? That's written directly, and not
  replaced, so a write that stops partway leaves a part of the bay there, and can exit with 2.
- Should more characters count as invisible? A few others can show as blanks, such as U+FFFC and the
  Egyptian blanks U+13441 and U+13442. The ticket doesn't name them, so a name may still hold one.

## Rules that must always hold
1. Only a top container is ever lifted, and no stack exceeds the height limit.
2. Every container leaves exactly once: none is lost, copied or left buried with no way out.
3. Advice never relies on knowing which truck comes later within a batch.
4. The odds are exact. Follow the advice through every pickup order, count the lifts that aren't a
   container's final one, and you get just the odds that were printed.
5. No other way to place the moved boxes, or the arrival, has fewer expected extra lifts.
6. If an arrival is put where it was advised to go, the bay is accepted, and its odds are just those
   that the advice gave.
7. No arrival is advised into a bay that already has eleven containers.
8. With `--idle N`, no plan of up to N idle moves leaves fewer expected extra lifts than the one
   that's advised.
9. The crane can make the listed idle moves in order, lifting only top containers and keeping to the
   height limit. They leave just the bay that the later odds and advice are for, with every
   container still in it.
10. The stacks that `--save` writes are just those that the crane leaves by following the printed
    advice.
11. A run that ends with exit code 1 or 2 has put nothing into the file that `--save` names.
12. No option is dropped in silence, and nor is a container on a `stack` line, unless it follows a
    lone `#`.
13. Runs that name the same file as their bay and as FILE never undo each other's saves, however
    many there are.

## Other rules
- A bay may hold eleven containers: the brief's ten and one arrival. A twelfth is refused with its
  line number, whatever trucks are given.
- An arrival is told to use another bay if this one has eleven containers, or else if every stack is
  full, or else if some pickup order could then jam it. What counts is the bay that's left after the
  trucks.
- For a truck, only the boxes above its container are moved. The crane tidies ahead of time only
  with `--idle`, and the odds count on no later idle time.
- An idle move takes the top container of any stack to another stack that has room, and isn't an
  extra lift. A container may move more than once.
- The best idle plan leaves the fewest expected extra lifts. Ties go to the fewest moves, which may
  be none, and then to the milder worst case, as between places. After that, at the first move where
  two plans differ, the better lifts from the lower-numbered stack, or else sets down on the
  lower-numbered one.
- The trucks are served first, then the idle moves are made, and then the arrival is stacked. The
  bay is drawn again, once, if there was a truck or an idle move.
- With `--arrival`, an idle plan is judged by the odds with the arrival on the stack that's then
  advised. If the arrival is told to use another bay, plans are judged without it.
- A bay that some pickup order could jam is refused as too full, even with `--idle`, and even if a
  `--truck` would clear it. The message names a container that might not be dug out.
- An arrival's batch is known when it's stacked. If the planner doesn't give it, there's advice for
  each batch that it could be in.
- A batch is collected in full before the next begins, and its orders are all equally likely.
- Of two places with the same expected lifts, the better is the one that's less likely to reach the
  highest number of lifts at which their odds differ. If the odds are the same too, it's the stack
  with the lower number.
- A batch and the height limit are whole numbers from 1 up, and batches may skip numbers.
- A container's name is unique in its bay, with capitals told apart. A letter such as Й is the same
  whether it's encoded as one character or two, and a no-break space separates words like any other
  space.
- Names may be in any alphabet, and look-alike letters of two alphabets, such as the Latin `A` and
  the Cyrillic `А`, are different.
- A line of a bay's file ends at any of Unicode's line breaks, such as LF, CR LF or a lone CR.
- The spaces around a lone `#` are any of Unicode's White_Space, which a zero-width space isn't. A
  `stack` line with a misplaced `#` is refused for that, whatever else is wrong with it.
- The arrival is stacked before the next truck comes, and then leaves with its batch, even if that's
  earlier than any in the bay. Stacking it isn't an extra lift.
- Telling an arrival to use another bay is advice, so the exit code is 0. With `--save`, the bay is
  saved without it.
- An arrival's name keeps the same rules as a name in the file, or it's a wrong option. It may be
  the name of a container that one of this run's trucks has taken.
- An arrival whose name is still in the bay is refused with exit code 1, even without `--save`, or
  if the bay has no room.
- A saved file has the height limit and then each stack in order, with one space between words, LF
  after each line and no comments. A letter such as Й is saved as one character.
- If FILE is also named as the bay's file, and it changes while the advice is being worked out, the
  run saves and prints nothing, and exits with 2. Saving would undo the other change.
- A save that fails with a plain reason, such as a full disk, exits with 2. After any other error
  from the disk, it does so only if FILE is still the very file that it set out to replace, or a new
  FILE hadn't been written in full. Otherwise it's in doubt, even if it didn't go in.
- A refused truck ends the run with nothing printed for the trucks before it.
- Fractions are exact. The decimals beside them are rounded half up, but a chance is never rounded
  to 0% or 100%. A number of lifts that can't happen has no row.
