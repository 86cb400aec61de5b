# Digging Out the Container

`dig` works out the exact odds of each number of extra crane lifts in a bay of up to eleven
containers, when you know each one's batch but not the order of the trucks within a batch. It also
says where to put each box that has to be moved aside, how to restack the bay while the crane is
idle, and where to put the next arrival. A bay of eleven takes no arrival until a container has
left.

## Running it
Build it with `stet build -o tmp/dig`. Describe the bay in a file, or on standard input. This is
example.bay, and a bare `stack` would be an empty one:

    # Each stack is listed from the ground up, as NAME:BATCH. Lower batches leave first.
    height 3
    stack A:1 B:2 C:1
    stack D:1 E:3
    stack F:2

`tmp/dig example.bay` prints:

    Bay of 6 containers, height limit 3

    tier 3  C:1  .    .
    tier 2  B:2  E:3  .
    tier 1  A:1  D:1  F:2
    stack   1    2    3

    Expected extra lifts: 41/12 (3.417), over 12 pickup orders

    extra lifts  odds  percent
              2  1/12    8.33%  ####
              3   1/2   50.00%  ####################
              4   1/3   33.33%  ##############
              5  1/12    8.33%  ####

    Next arrival

    its batch   best stack  expected extra lifts
    1                    3  63/16 (3.938)
    2                    3  13/3 (4.333)
    3                    3  29/6 (4.833)
    4 or later           3  59/12 (4.917)

- `tmp/dig example.bay --arrival 2` compares the stacks that have room for an arrival in batch 2,
  and prints the odds with it on the best one. `--arrival G:2` also names it, and prints the same.
- `tmp/dig example.bay --truck A --truck D` prints the crane's moves for the trucks that have come,
  in that order. The odds and the arrival's advice are then for the bay that's left.
- `tmp/dig example.bay --idle 3` finds the best plan of up to 3 moves for a crane that's idle. It
  takes 1 to 5. The moves come after any trucks, and the odds and the arrival's advice are for the
  bay that they leave. With `--arrival`, they prepare for that arrival. It adds this section:

      Idle crane: 3 moves
        move C from stack 1 to stack 2
        move B from stack 1 to stack 3
        move C from stack 2 to stack 3

      moves allowed  expected extra lifts
                  0  41/12 (3.417)
                  1  35/12 (2.917)
                  2  29/12 (2.417)
                  3  2

  Each row is for the best plan of up to that many moves, which needn't be the start of the one
  that's listed.
- `--save FILE` writes the bay as it stands once the advice has been followed, for the next run. An
  arrival needs a name for that, and is left out if it's told to use another bay. FILE is replaced,
  and may be the bay's own file, though comments aren't kept. So
  `tmp/dig example.bay --idle 2 --arrival G:3 --save example.bay` leaves:

      height 3
      stack A:1 B:2 C:1
      stack G:3
      stack F:2 E:3 D:1

It exits with 1 if it refuses the bay, a truck or an arrival whose name is already in the bay, and
with 2 for a wrong option or a file that can't be read or written. Either way it prints no advice,
and leaves FILE as it was. It exits with 3 if the disk reports an error when FILE may already have
been replaced. The advice is then printed, and you should check FILE. It exits with 101 if its
output can't be written, which is after the bay has been saved.

Most bays take milliseconds, and the slowest that we've found, which is the last in test/largest.sh,
takes about 8 seconds and 330 MB. So does the slowest with `--idle`, which is `slowest` in
test/idle.sh. With up to six stacks and a height limit of up to five, the slowest that we've found
takes under 3 seconds, with `--idle 5` and an arrival.

## What's proved
- Only a top container is ever lifted, and no stack exceeds the height limit. That holds for the
  moves that the search tries. The moves that are listed for a truck keep both rules too, and making
  them in the old bay gives just the bay that the later advice is for.
- In a bay that's accepted, a truck is served just when its container is in the earliest batch. That
  container leaves once, every other stays, and the extra lifts are just the boxes above it.
- In a bay that's accepted, there's always a place for a box that has to be moved aside, whichever
  trucks come and wherever the arrival is advised to go. The search never gives up on such a bay.
- The odds are out of just as many pickup orders as there are, and the expected number of extra
  lifts is exactly the fewest that any plan can reach without knowing which truck comes later. No
  shortcut in the search changes that number.
- The moves for a truck are those of such a plan, so following the advice reaches that number.
- Every stack with room is weighed for an arrival that's taken in. Each gets its own exact expected
  lifts, over the same number of orders, and the one that's advised has the fewest.
- A bay of eleven turns every arrival away for that reason, and no smaller bay does.
- With an arrival where it was advised to go, a bay has at most eleven containers, is neither too
  tall nor too full, and has just the expected lifts and the number of orders that the advice gave.
- No plan of up to N idle moves leaves fewer expected extra lifts than the one that's advised, with
  any arrival that's taken in on its best stack. Each row of the table is likewise the fewest for
  its number of moves, and some plan of up to that many reaches it.
- The crane can make the advised idle moves in order, lifting only top containers and keeping to the
  height limit. They leave just the bay that's handed on for the later odds and advice, with every
  container still in it. That bay, with any such arrival where it's then advised to go, has the
  expected lifts of the table's last row.
- The idle moves prepare for an arrival just when the bay can take it, and they never change
  whether it can.
- The bay that's handed on to be saved is just what the crane leaves by making the trucks' lifts,
  then the advised idle moves, and then putting any arrival on its advised stack. An arrival that's
  turned away is left out.
- Nothing is written but that bay, at most once, and only with `--save`. With it, a run that ends
  with 0 has saved the bay. A run that ends with 1 or 2 has either not tried to save, or tried and
  been told that it failed. That such a failure leaves FILE as it was is only tested.

Apart from the idle moves, a plan here moves a box only when it's above the container whose truck is
waiting. A crane that tidies again later can sometimes take fewer lifts. "The fewest" is defined in
src/ideal.stet, which tries every truck, every place and every idle move in turn. The lemmas are in
src/proofs/.

The proofs begin with the bay that has been read, and end with the results before they're worded.

## What's only tested
- How the orders divide among the numbers of extra lifts, which is each row of the odds, and which
  place is advised when two have the same expected lifts. They're compared with a plain model that
  lists every pickup order, on thousands of small bays and on random ones of up to eight containers,
  and with a search that has no bound, on random bays of ten and eleven. In bays of up to eleven,
  following the advice through every order gives the same odds.
- Which idle plan is advised when several leave the same expected lifts. It's compared with a model
  that lists every plan: of up to three moves on thousands of small bays, of up to five on random
  ones of up to eight containers, and of up to two on random bays of ten and eleven.
- The trucks are served in the order given, each section's advice is for the bay that the one before
  left, and the bay is drawn again when it should be.
- The saved file's text, that it reads back as the same bay, and that it goes to FILE. Over several
  runs on random bays, it's compared with a crane that knows only the printed lines.
- A save that fails leaves FILE as it was and prints no advice, and a kill or a power cut leaves the
  old bay or the new one. Each is tried at every file operation of a simulated disk.
- Of two runs that read FILE by name and save over it at once, neither undoes the other. One that
  finds FILE changed exits with 2, and can be run again.
- An arrival's name is refused if the file couldn't hold it, or if it's already in the bay.
- No later truck sways the choice between two such places. The code that serves a truck is told of
  no other, and the model has to make one choice for all the orders that look the same so far.
- A bay or an arrival is refused as too full only if some order really would leave the crane stuck.
  For a bay, that counts every order, even one that a `--truck` has ruled out.
- Once an arrival is written into the bay's file where it was advised to go, the file is accepted,
  and each row of its odds is as the advice gave it.
- The batches in one row of the arrival's table all get the same advice.
- Reading the bay and the trucks' names, refusing a twelfth container, and wording the results. For
  random bays of ten and eleven, the printed moves, fractions and stacks are compared with those of
  the search that has no bound.
- The search ends in good time, and neither its numbers nor its depth of calls overflow. Both are
  checked as it runs, so an overflow would stop the program, and not give a wrong answer.

NOTES.md has the rules that the spec leaves out.
