# Notes

## Open questions about the spec
- **Does the arrival count toward the ten containers?** We take it that it doesn't, so a bay of ten
  still gets advice, which is worked out on eleven. But once that advice is taken, the bay is
  refused as having too many, so there are no crane moves for it until a container has left. The
  alternatives are to accept eleven, or to turn an arrival away from a bay of ten.
- **May the crane tidy up ahead of time?** We take "every box that must be moved aside" to mean no.
  It moves only the boxes above the container whose truck is waiting. Tidying can save lifts: under
  a limit of 3, the stacks `A:1 B:3`, `C:2 D:5 E:4` and an empty one take 4, but only 3 in all if E
  goes to the empty stack first.
- **What if a box has nowhere to go?** In a nearly full bay, some pickup order may call for a
  container that can't be dug out. No average would be honest then, so the bay is refused, and the
  message names that container. An arrival that would cause this is advised to go elsewhere.
- **Should a bay that's too full still serve a truck that has come?** We take it that it shouldn't,
  and judge the bay before any `--truck`. So a lone stack `A:1 B:1` is refused even with
  `--truck B`, which would leave a workable bay, and the planner has to take B out of the file. The
  alternative needs a rule for placing boxes while a jam is still possible.
- **Is the arrival's batch known?** We take it that it is by the time the box is stacked. If the
  planner doesn't give it, there's advice for each batch that it could be in.
- **Are look-alike letters of two alphabets the same in a name?** We take it that they aren't. A
  truck for the Latin `A` is told that it isn't in a bay that has the Cyrillic `А`, and one bay may
  have both. The alternative is to allow only Latin letters and digits, as on a container's plate.

## Rules that must always hold
1. Only a top container is ever lifted, and no stack exceeds the height limit.
2. Every container leaves exactly once: none is lost, copied or left buried with no way out.
3. Advice never relies on knowing which truck comes later within a batch.
4. The odds are exact. Follow the advice through every pickup order, count the lifts that aren't a
   container's final one, and you get just the odds that were printed.
5. No other way to place the moved boxes, or the arrival, has fewer expected extra lifts.

## Other rules
- A batch is collected in full before the next begins, and its orders are all equally likely.
- Of two places with the same expected lifts, the better is the one that's less likely to reach the
  highest number of lifts at which their odds differ. If the odds are the same too, it's the stack
  with the lower number.
- A batch and the height limit are whole numbers from 1 up, and batches may skip numbers.
- A container's name is unique in its bay, with capitals told apart. It has no space, `:`, `#`,
  control character or invisible character. A letter such as Й is the same whether it's encoded as
  one character or two, and a no-break space separates words like any other space.
- In a bay's file, `#` begins a comment. A line ends at any of Unicode's line breaks, such as LF,
  CR LF or a lone CR.
- The arrival is stacked before the next truck comes, and then leaves with its batch, even if that's
  earlier than any in the bay. Stacking it isn't an extra lift.
- Telling an arrival to use another bay is advice, so the exit code is 0.
- A refused truck ends the run with nothing printed for the trucks before it.
- Fractions are exact. The decimals beside them are rounded half up, but a chance is never rounded
  to 0% or 100%. A number of lifts that can't happen has no row.
