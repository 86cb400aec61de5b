# Notes

## Open questions about the spec
- **Does the arrival count toward the ten containers?** We take it that it doesn't, so a bay of ten
  still gets advice, which is worked out on eleven.
- **May the crane tidy up ahead of time?** We take "every box that must be moved aside" to mean no.
  It moves only the boxes above the container whose truck is waiting.
- **What if a box has nowhere to go?** In a nearly full bay, some pickup order may call for a
  container that can't be dug out. No average would be honest then, so the bay is refused, and the
  message names that container. An arrival that would cause this is advised to go elsewhere.
- **Is the arrival's batch known?** We take it that it is by the time the box is stacked. If the
  planner doesn't give it, there's advice for each batch that it could be in.

## Rules that must always hold
1. Only a top container is ever lifted, and no stack exceeds the height limit.
2. Every container leaves exactly once: none is lost, copied or left buried with no way out.
3. Advice never relies on knowing which truck comes later within a batch.
4. The odds are exact. Follow the advice through every pickup order, count the lifts that aren't a
   container's final one, and you get just the odds that were printed.
5. No other way to place the moved boxes, or the arrival, has fewer expected extra lifts.

## Other rules
- A batch is collected in full before the next begins, and its orders are all equally likely.
- Of two places with the same expected lifts, the better is the one that's less likely to reach the
  highest number of lifts at which their odds differ. If the odds are the same too, it's the stack
  with the lower number.
- A batch and the height limit are whole numbers from 1 up, and batches may skip numbers.
- A container's name is unique in its bay, with capitals told apart. It has no space, `:`, `#`,
  control character or invisible character. A letter such as Й is the same whether it's encoded as
  one character or two, and a no-break space separates words like any other space.
- In a bay's file, `#` begins a comment. A line ends at any of Unicode's line breaks, such as LF,
  CR LF or a lone CR.
- The arrival is stacked before the next truck comes, and then leaves with its batch, even if that's
  earlier than any in the bay. Stacking it isn't an extra lift.
- Telling an arrival to use another bay is advice, so the exit code is 0.
- A refused truck ends the run with nothing printed for the trucks before it.
- Fractions are exact. The decimals beside them are rounded half up, but a chance is never rounded
  to 0% or 100%. A number of lifts that can't happen has no row.
