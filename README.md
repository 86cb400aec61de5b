# Digging Out the Container

`dig` is a command for the planner of a container yard. Containers stand in a row of stacks, which
is called a bay, and the crane can only lift the top one of a stack. When a truck comes for a buried
container, each box above it has to be moved to another stack first. Each of those moves is an
*extra lift*, and the planner wants as few as possible.

Customs releases the containers in numbered batches. One batch is collected in full before the next
begins, but the trucks within a batch come in any order, and `dig` takes each order to be equally
likely. For a bay of up to eleven containers, it works out the exact odds of each number of extra
lifts, and advises a stack for the next container that arrives. It can also say where to put each
box that's in a truck's way, and how to restack the bay while the crane is idle.

## A first run
Describe the bay in a file. The project comes with this one, example.bay:

    # Each stack is listed from the ground up, as NAME:BATCH. Lower batches leave first.
    height 3
    stack A:1 B:2 C:1
    stack D:1 E:3
    stack F:2

The `height` line gives the most containers that a stack may hold, and a bare `stack` would be an
empty one. From the project's folder, build the program and run it:

    stet build -o tmp/dig
    tmp/dig example.bay

It prints:

    Bay of 6 containers, height limit 3

    tier 3  C:1  .    .
    tier 2  B:2  E:3  .
    tier 1  A:1  D:1  F:2
    stack   1    2    3

    Expected extra lifts: 41/12 (3.417), over 12 pickup orders

    extra lifts  odds  percent
              2  1/12    8.33%  ####
              3   1/2   50.00%  ####################
              4   1/3   33.33%  ##############
              5  1/12    8.33%  ####

    Next arrival

    its batch   best stack  expected extra lifts
    1                    3  63/16 (3.938)
    2                    3  13/3 (4.333)
    3                    3  29/6 (4.833)
    4 or later           3  59/12 (4.917)

So if the crane follows the advice, emptying this bay takes from 2 to 5 extra lifts, and 3.417 on
average. The last table has advice for each batch that the next arrival could be in, with the
average once it's there. Here it should go on stack 3, whatever its batch. An arrival that doesn't
fit is told to use another bay, as it always is if this one has eleven containers.

If you name no file, `dig` reads the bay from standard input.

## Options
You can combine these options. The trucks are served first, then the idle moves are made, and then
the arrival is stacked. The odds and the advice are for the bay as it stands by then. Only `--truck`
can be repeated, and giving another option twice is wrong, even with the same value.

### When trucks have come
    tmp/dig example.bay --truck A --truck D

This prints the crane's moves for the trucks that have come for A and D, in that order.

### When the crane is idle
    tmp/dig example.bay --idle 3

This finds the best plan of up to 3 moves before the next truck comes. You can allow from 1 to 5.
It adds this section:

    Idle crane: 3 moves
      move C from stack 1 to stack 2
      move B from stack 1 to stack 3
      move C from stack 2 to stack 3

    moves allowed  expected extra lifts
                0  41/12 (3.417)
                1  35/12 (2.917)
                2  29/12 (2.417)
                3  2

Each row is for the best plan of up to that many moves, which needn't be the start of the one that's
listed. If you give an arrival too, and the bay can take it, each plan is judged with the arrival on
its best stack.

### When you know the arrival's batch
    tmp/dig example.bay --arrival 2

This compares the stacks that have room for an arrival in batch 2, and prints the odds with it on
the best one. `--arrival G:2` also names it G, and prints the same.

### Saving the bay for the next run
    tmp/dig example.bay --idle 2 --arrival G:3 --save tmp/next.bay

`--save FILE` writes the bay as it stands once the advice has been followed, so this leaves in
tmp/next.bay:

    height 3
    stack A:1 B:2 C:1
    stack G:3
    stack F:2 E:3 D:1

An arrival needs a name to be saved, and is left out if it's told to use another bay. FILE is
replaced, and comments aren't kept. It may be the bay's own file. If that file then changes while
the advice is being worked out, the run saves nothing and exits with 2, and you can run it again.

## What's proved
What's proved holds for every bay, and `stet prove` checks it. The proofs cover how each piece of
advice is worked out for a given bay. The steps around that are only tested: reading the bay, giving
each piece your options and the right bay, printing the results, and writing the file.

The crane:
- Only a top container is ever lifted, and no stack exceeds the height limit.
- A truck is served just when its container is in the earliest batch. That container leaves once,
  every other stays, and the extra lifts are just the boxes above it.
- Idle moves lose no container.
- In a bay that's accepted, there's always a place for a box that has to be moved aside, whichever
  trucks come and wherever an arrival is advised to go.

The expected extra lifts:
- They're an exact average over all the pickup orders.
- They're the fewest that any plan can reach without knowing which truck comes later.
- The moves that are advised for a truck are those of such a plan.

An arrival:
- If it's taken in, each stack with room gets its exact expected lifts, and the one that's advised
  has the fewest.
- With the arrival on that stack, the bay has at most eleven containers, is neither too tall nor too
  full, and has just the expected lifts that the advice gave.
- A bay of eleven turns every arrival away for that reason, and no smaller bay gives that reason.

Idle moves:
- No plan of up to N moves leaves fewer expected extra lifts than the one that's advised.
- Following it leaves just the number in the table's last row, and each other row is the fewest that
  can be reached with up to that many moves. The numbers include any arrival that the bay can take.
- Idle moves never change whether the bay can take an arrival.

Saving:
- The bay to be saved is just what the crane leaves by following the advice for the trucks, the idle
  moves and the arrival.
- A run tries to save at most once, only with `--save`, and writes no file otherwise.
- With `--save`, a run ends with 0 only if the save reported success. A run that ends with 1 or 2
  either didn't try to save, or the save reported failure.

Apart from the idle moves, a plan here moves a box only when it's above the container whose truck is
waiting. The odds count on no later idle time, so a crane that tidies again can sometimes take fewer
lifts. "The fewest" is defined in src/ideal.stet, which tries every truck, every place and every
idle move in turn. The lemmas are in src/proofs/.

## What's only tested
`stet test --scripts` runs the tests. Each module's are beside it, those of the whole command are in
src/end_to_end/, and the scripts in test/ run the built program on the largest bays.

The odds and the advice:
- Each row of the odds is right, and following the advice through every order gives those odds.
- Ties between places, and between idle plans, are settled as NOTES.md says, and no later truck
  sways them.
- A bay or an arrival is refused as too full only if some order really would leave the crane stuck.
- A file with the arrival added as advised is accepted, and has the promised rows of odds.
- The batches in one row of the arrival's table all get the same advice.

These are compared with slow, plain models. One lists every pickup order, for thousands of small
bays and random ones of up to eight containers. For bays of ten and eleven, another tries every
place for every box. A third lists every idle plan. It allows three or five moves in bays of up to
eight containers, and two in bays of ten and eleven.

Reading the bay and the options:
- The bay and the trucks' names are read correctly, and a twelfth container is refused.
- No container before a lone `#` is left out of the bay.
- A name that breaks the rules below is refused, in a bay and in an arrival. That's tried with each
  of Unicode's characters.
- An arrival is refused if its name is already in the bay.
- A second `--arrival`, `--idle` or `--save` is refused, in every spelling.

Putting the answer together:
- Every truck is served in the order given, and idle moves are planned for the N and the arrival
  that you gave.
- Each section's advice is for the bay that the one before left, and the bay is drawn again when it
  should be.
- The printed moves, fractions and stacks are those that were worked out.

Saving:
- After a save, FILE holds the bay that the printed advice leaves, and it reads back the same.
- A run that exits with 2 has put nothing into FILE, and prints no advice.
- A kill or a power cut leaves the old bay or the new one.
- Runs that name the same file as their bay and as FILE never undo each other's saves.

A fault is tried at every file operation of a simulated disk. A run is overtaken by others at every
pair of its file operations, and up to six run at once.

The search:
- It ends in good time.
- Neither its numbers nor its depth of calls overflow. Both are checked as it runs, so an overflow
  would stop the program, and not give a wrong answer.

## Exit codes
| Code | What it means |
|-|-|
| 0 | The advice was printed, and the bay was saved if you asked for that. |
| 1 | The bay or a truck was refused, or the arrival's name is already in the bay. |
| 2 | An option is wrong, or a file can't be read or written. |
| 3 | The disk reported an error, and the save has gone in or the run can't tell whether it has. |
| 101 | The output couldn't be written. |

With 1 or 2, the run prints no advice, and has put nothing into FILE. With 3, it prints the advice,
and you should check FILE.

## Limits
- A bay from standard input isn't protected from other runs. If you save it over the file that it
  came from, whatever they have saved there meanwhile is replaced without warning.
- A run whose output is lost has still saved, since the bay is saved before the advice is printed.
- A save doesn't reach FILE's other hard links, which keep the old bay.
- `-a=G:2` names the arrival `=G`. Write `-a G:2` or `--arrival=G:2`.
- A stream such as `/dev/stdout` is written to and not replaced, so a failed save can leave a part
  of the bay in it.

Most bays take milliseconds, and the slowest that we've found, which is the last in test/largest.sh,
takes about 8 seconds and 330 MB. So does the slowest with `--idle`, which is `slowest` in
test/idle.sh. With up to six stacks and a height limit of up to five, the slowest that we've found
takes under 3 seconds, with `--idle 5` and an arrival.

## Comments and names
A `#` begins a comment. On a `stack` line, the first `#` has to stand alone, with a space before it
and a space or the line's end after it, so `stack #1 A:1` and `stack A:1 #note` are refused. All
that follows a lone `#` is ignored, even if it looks like containers: `stack # 1 A:1 B:2` is empty.

A name can't hold a space, `:`, `#`, a control character or an invisible character. Fonts differ, so
just these count as invisible:
- Unicode 17's default ignorable code points, such as the zero-width space. They are U+00AD, U+034F,
  U+061C, U+115F, U+1160, U+17B4, U+17B5, U+180B to U+180F, U+200B to U+200F, U+202A to U+202E,
  U+2060 to U+206F, U+3164, U+FE00 to U+FE0F, U+FEFF, U+FFA0, U+FFF0 to U+FFF8, U+1BCA0 to U+1BCA3,
  U+1D173 to U+1D17A and U+E0000 to U+E0FFF.
- The blank Braille pattern U+2800, the annotation marks U+FFF9 to U+FFFB, and the null notehead
  U+1D159.

NOTES.md has the rules that must always hold, and the smaller ones that this page leaves out.
