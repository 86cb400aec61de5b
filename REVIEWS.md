# Reviews

## 2027-01-09, of commit 766c846
One bug, which is rare. None was found in the odds or the advice.

### Bug: a run can save over changes that others made while it was working
It takes three runs that read FILE by name and save over it. The first saves just as the second is
starting, and the third saves while the second is still working. The second then undoes the third.

Here strace holds up the second run for a moment, as a busy machine can. It changes no call's
result.

    printf 'height 10\nstack A:4 B:6 C:8 D:10 E:12 F:14 G:18 H:4\n' > bay
    printf 'stack I:4\nstack J:4\nstack K:1\n' >> bay
    strace -o trace -e inject=newfstatat:delay_enter=1s:when=2 tmp/main bay -t K -s bay &
    sleep 0.5; tmp/main bay -s bay
    sleep 1; tmp/main bay -t K -t H -a L:4 -s bay
    wait $!; echo $?; cat bay

- **The right answer:** the slow run, `-t K`, prints no advice and exits with 2, and the file has L
  and no H. NOTES.md says so of a FILE that "changes while the advice is being worked out", and
  that's what happens without the `-s bay` run in the middle.
- **What it did:** all three runs exited with 0, with no warning. L, which was advised onto stack 2
  and saved, is gone from the file. H, which has left on its truck, is back in it.

It also happens without strace. Take a bay of height 1 with three empty stacks, and three loops at
once. Each runs `bay -a NAME:1 -s bay` and then `bay -t NAME -s bay` with a name of its own, and
repeats any run that exits with 2. On a busy machine, three of six tries of up to 100 seconds (one
with six loops) ended in "B isn't in the bay" or "W0 is already in the bay", just after a run that
added or removed that container had exited with 0.

### For the owner to decide
Each of these was tried, and may be as you want it.
1. **Should a second `--arrival` be refused?** `example.bay -a G:1 -a H:2 -s example.bay` exits with
   0 and saves H, but drops G without a word. The advice doesn't name the arrival, and `--truck` can
   be repeated, so a planner could think that both were taken in.
2. **Should a bay from standard input be protected like one that's named?** With the bay above,
   start `-t K -s bay < bay`, and a second later run `bay -t K -t H -s bay`. Both exit with 0, and H
   is back in the file. NOTES.md only covers a bay that's named.
3. **Should a run whose output is lost still save?** `example.bay -i 3 -s example.bay > /dev/full`
   exits with 101, and the file shows three moves that nobody was told to make. The message doesn't
   say that it saved, and the same command then advises 0 moves. README.md and NOTES.md name this.

### What was tried
- A separate solver, which tries every place and every idle plan, agreed on about 48,000 random
  runs, 3,500 of them on bays of ten or eleven. They mixed trucks, `--idle`, `--arrival` and
  `--save`, up to three runs in a row. It checked the moves, ties, rows of odds, refusals and the
  saved file.
- Eight kinds of error at each file operation of a save, over the bay's own file, another and a new
  one. Exit code 2 always left the old file, and 0 or 3 the new one.
- Saving through links, to devices, to a pipe and under odd names; a file that's removed or changed
  during the search; a killed run; and the program piped into itself.
- A byte-order mark, CR LF, UTF-16, a file that's doubled or cut short, names such as `stack`, `2`
  and `-G`, other alphabets, and the largest batch and height.
- Hill climbs for slow bays with `--idle`, and wide bays by hand. None took over 7 seconds.
- Slips planted in a copy, to see what the claims allow. It still proved when it served only the
  first truck, cut `--idle` to 3, planned idle moves without the arrival, printed the odds of the
  bay from before the trucks, and wrote the wrong text or nothing while reporting a save. README.md
  now says that these parts are only tested.
