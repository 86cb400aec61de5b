# Digging Out the Container

`dig` works out the exact odds of each number of extra crane lifts in a bay of up to eleven
containers, when you know each one's batch but not the order of the trucks within a batch. It also
says where to put each box that has to be moved aside, how to restack the bay while the crane is
idle, and where to put the next arrival. A bay of eleven takes no arrival until a container has
left.

## Running it
Build it with `stet build -o tmp/dig`. Describe the bay in a file, or on standard input. This is
example.bay, and a bare `stack` would be an empty one:

    # Each stack is listed from the ground up, as NAME:BATCH. Lower batches leave first.
    height 3
    stack A:1 B:2 C:1
    stack D:1 E:3
    stack F:2

A `#` begins a comment. On a `stack` line, the first `#` has to stand alone, with a space before it
and a space or the line's end after it, so `stack #1 A:1` and `stack A:1 #note` are refused. All
that follows a lone `#` is ignored, even if it looks like containers: `stack # 1 A:1 B:2` is empty.

A name can't hold a space, `:`, `#`, a control character or an invisible character. Fonts differ, so
just these count as invisible:
- Unicode 17's default ignorable code points, such as the zero-width space. They are U+00AD, U+034F,
  U+061C, U+115F, U+1160, U+17B4, U+17B5, U+180B to U+180F, U+200B to U+200F, U+202A to U+202E,
  U+2060 to U+206F, U+3164, U+FE00 to U+FE0F, U+FEFF, U+FFA0, U+FFF0 to U+FFF8, U+1BCA0 to U+1BCA3,
  U+1D173 to U+1D17A and U+E0000 to U+E0FFF.
- The blank Braille pattern U+2800, the annotation marks U+FFF9 to U+FFFB, and the null notehead
  U+1D159.

`tmp/dig example.bay` prints:

    Bay of 6 containers, height limit 3

    tier 3  C:1  .    .
    tier 2  B:2  E:3  .
    tier 1  A:1  D:1  F:2
    stack   1    2    3

    Expected extra lifts: 41/12 (3.417), over 12 pickup orders

    extra lifts  odds  percent
              2  1/12    8.33%  ####
              3   1/2   50.00%  ####################
              4   1/3   33.33%  ##############
              5  1/12    8.33%  ####

    Next arrival

    its batch   best stack  expected extra lifts
    1                    3  63/16 (3.938)
    2                    3  13/3 (4.333)
    3                    3  29/6 (4.833)
    4 or later           3  59/12 (4.917)

- `tmp/dig example.bay --arrival 2` compares the stacks that have room for an arrival in batch 2,
  and prints the odds with it on the best one. `--arrival G:2` also names it, and prints the same.
- `tmp/dig example.bay --truck A --truck D` prints the crane's moves for the trucks that have come,
  in that order. The odds and the arrival's advice are then for the bay that's left.
- `tmp/dig example.bay --idle 3` finds the best plan of up to 3 moves for a crane that's idle. It
  takes 1 to 5. The moves come after any trucks, and the odds and the arrival's advice are for the
  bay that they leave. With `--arrival`, they prepare for that arrival. It adds this section:

      Idle crane: 3 moves
        move C from stack 1 to stack 2
        move B from stack 1 to stack 3
        move C from stack 2 to stack 3

      moves allowed  expected extra lifts
                  0  41/12 (3.417)
                  1  35/12 (2.917)
                  2  29/12 (2.417)
                  3  2

  Each row is for the best plan of up to that many moves, which needn't be the start of the one
  that's listed.
- `--save FILE` writes the bay as it stands once the advice has been followed, for the next run. An
  arrival needs a name for that, and is left out if it's told to use another bay. FILE is replaced,
  and may be the bay's own file, though comments aren't kept. So
  `tmp/dig example.bay --idle 2 --arrival G:3 --save example.bay` leaves:

      height 3
      stack A:1 B:2 C:1
      stack G:3
      stack F:2 E:3 D:1

Only `--truck` can be repeated. Giving another option twice is wrong, even with the same value.

It exits with 1 if it refuses the bay, a truck or an arrival whose name is already in the bay, and
with 2 for a wrong option or a file that can't be read or written. Either way it prints no advice,
and has put nothing into FILE. It exits with 3 if the disk reports an error and the save has gone
in, or the run can't tell whether it has. The advice is then printed, and you should check FILE. It
exits with 101 if its output can't be written.

It has these limits:
- A bay from standard input isn't protected from other runs. `tmp/dig --save bay < bay` replaces
  whatever they have saved meanwhile, without warning.
- A run whose output is lost has still saved, since the bay is saved before the advice is printed.
- A save doesn't reach FILE's other hard links, which keep the old bay.
- `-a=G:2` names the arrival `=G`. Write `-a G:2` or `--arrival=G:2`.
- A stream such as `/dev/stdout` is written to and not replaced, so a failed save can leave a part
  of the bay in it.

Most bays take milliseconds, and the slowest that we've found, which is the last in test/largest.sh,
takes about 8 seconds and 330 MB. So does the slowest with `--idle`, which is `slowest` in
test/idle.sh. With up to six stacks and a height limit of up to five, the slowest that we've found
takes under 3 seconds, with `--idle 5` and an arrival.

## What's proved
The proofs cover how each piece of advice is worked out for a given bay. The steps around that are
only tested: reading the bay, giving each piece your options and the right bay, printing the
results, and writing the file.

The crane:
- Only a top container is ever lifted, and no stack exceeds the height limit. That holds for a
  truck's moves, for idle moves and for an arrival.
- A truck is served just when its container is in the earliest batch. That container leaves once,
  every other stays, and the extra lifts are just the boxes above it. Idle moves lose no container.
- In a bay that's accepted, there's always a place for a box that has to be moved aside, whichever
  trucks come and wherever an arrival is advised to go.

The expected extra lifts:
- They're an exact average over all the pickup orders, and the fewest that any plan can reach
  without knowing which truck comes later. The odds of each number of lifts are only tested.
- The moves that are advised for a truck are those of such a plan.

An arrival:
- If it's taken in, each stack with room gets its exact expected lifts, and the one that's advised
  has the fewest.
- With the arrival on that stack, the bay has at most eleven containers, is neither too tall nor too
  full, and has just the expected lifts that the advice gave.
- A bay of eleven turns every arrival away for that reason, and no smaller bay gives that reason.

Idle moves:
- No plan of up to N moves leaves fewer expected extra lifts than the one that's advised, and
  following it leaves just the number in the table's last row. Each other row is likewise the fewest
  that can be reached with up to that many moves.
- If an arrival is given and the bay can take it, those numbers are with the arrival on its best
  stack. Idle moves never change whether the bay can take it.

Saving:
- The bay to be saved is just what the crane leaves by making the trucks' lifts, then the advised
  idle moves, and then putting any arrival on its advised stack. An arrival that's turned away is
  left out.
- A run tries to save at most once, only with `--save`, and writes no file otherwise.
- With `--save`, a run ends with 0 only if the save reported success. A run that ends with 1 or 2
  either didn't try to save, or the save reported failure. That FILE then holds the new bay after a
  success, and has nothing of this run's after a failure, is only tested.

Apart from the idle moves, a plan here moves a box only when it's above the container whose truck is
waiting. A crane that tidies again later can sometimes take fewer lifts. "The fewest" is defined in
src/ideal.stet, which tries every truck, every place and every idle move in turn. The lemmas are in
src/proofs/.

## What's only tested
- How the orders divide among the numbers of extra lifts, which is each row of the odds, and which
  place is advised when two have the same expected lifts. They're compared with a plain model that
  lists every pickup order, on thousands of small bays and on random ones of up to eight containers,
  and with a search that has no bound, on random bays of ten and eleven. In bays of up to eleven,
  following the advice through every order gives the same odds.
- Which idle plan is advised when several leave the same expected lifts. It's compared with a model
  that lists every plan: of up to three moves on thousands of small bays, of up to five on random
  ones of up to eight containers, and of up to two on random bays of ten and eleven.
- Every truck is served, in the order given, and the idle moves are planned for the N and the
  arrival that you gave. Each section's advice is for the bay that the one before left, and the bay
  is drawn again when it should be.
- The saved file's text, that it reads back as the same bay, and that it goes to FILE. Over several
  runs on random bays, it's compared with a crane that knows only the printed lines.
- A run that exits with 2 has put nothing into FILE and prints no advice, and a kill or a power cut
  leaves the old bay or the new one. Each is tried at every file operation of a simulated disk. A
  failed save is also tried with FILE saved again or removed before the run ends.
- Runs that name the same file as their bay and as FILE never undo each other's saves. One that
  finds FILE changed exits with 2, and can be run again. That's tried with a run overtaken at every
  pair of its file operations, and with up to six runs at once.
- No container before a lone `#` is left out of the bay. That's tried on every short `stack` line of
  spaces, `#`s and words, and with each of Unicode's characters beside a `#`.
- A second `--arrival`, `--idle` or `--save` is refused, in every spelling.
- A name with an invisible character is refused, in a bay and in an arrival. That's tried with each
  of Unicode's characters.
- An arrival's name is refused if the file couldn't hold it, or if it's already in the bay.
- No later truck sways the choice between two places with the same expected lifts. The code that
  serves a truck is told of no other, and the model has to make one choice for all the orders that
  look the same so far.
- A bay or an arrival is refused as too full only if some order really would leave the crane stuck.
  For a bay, that counts every order, even one that a `--truck` has ruled out.
- Once an arrival is written into the bay's file where it was advised to go, the file is accepted,
  and each row of its odds is as the advice gave it.
- The batches in one row of the arrival's table all get the same advice.
- Reading the bay and the trucks' names, refusing a twelfth container, and wording the results. For
  random bays of ten and eleven, the printed moves, fractions and stacks are compared with those of
  the search that has no bound.
- The search ends in good time, and neither its numbers nor its depth of calls overflow. Both are
  checked as it runs, so an overflow would stop the program, and not give a wrong answer.

NOTES.md has the rules that the spec leaves out.
