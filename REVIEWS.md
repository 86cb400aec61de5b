# Reviews

## 2027-01-09, of commit 766c846
One bug, which is rare. None was found in the odds or the advice.

### Bug: a run can save over changes that others made while it was working
It takes three runs that read FILE by name and save over it. The first saves just as the second is
starting, and the third saves while the second is still working. The second then undoes the third.

Here strace holds up the second run for a moment, as a busy machine can. It changes no call's
result.

    printf 'height 10\nstack A:4 B:6 C:8 D:10 E:12 F:14 G:18 H:4\n' > bay
    printf 'stack I:4\nstack J:4\nstack K:1\n' >> bay
    strace -o trace -e inject=newfstatat:delay_enter=1s:when=2 tmp/main bay -t K -s bay &
    sleep 0.5; tmp/main bay -s bay
    sleep 1; tmp/main bay -t K -t H -a L:4 -s bay
    wait $!; echo $?; cat bay

- **The right answer:** the slow run, `-t K`, prints no advice and exits with 2, and the file has L
  and no H. NOTES.md says so of a FILE that "changes while the advice is being worked out", and
  that's what happens without the `-s bay` run in the middle.
- **What it did:** all three runs exited with 0, with no warning. L, which was advised onto stack 2
  and saved, is gone from the file. H, which has left on its truck, is back in it.

It also happens without strace. Take a bay of height 1 with three empty stacks, and three loops at
once. Each runs `bay -a NAME:1 -s bay` and then `bay -t NAME -s bay` with a name of its own, and
repeats any run that exits with 2. On a busy machine, three of six tries of up to 100 seconds (one
with six loops) ended in "B isn't in the bay" or "W0 is already in the bay", just after a run that
added or removed that container had exited with 0.

### For the owner to decide
Each of these was tried, and may be as you want it.
1. **Should a second `--arrival` be refused?** `example.bay -a G:1 -a H:2 -s example.bay` exits with
   0 and saves H, but drops G without a word. The advice doesn't name the arrival, and `--truck` can
   be repeated, so a planner could think that both were taken in.
2. **Should a bay from standard input be protected like one that's named?** With the bay above,
   start `-t K -s bay < bay`, and a second later run `bay -t K -t H -s bay`. Both exit with 0, and H
   is back in the file. NOTES.md only covers a bay that's named.
3. **Should a run whose output is lost still save?** `example.bay -i 3 -s example.bay > /dev/full`
   exits with 101, and the file shows three moves that nobody was told to make. The message doesn't
   say that it saved, and the same command then advises 0 moves. README.md and NOTES.md name this.

### What was tried
- A separate solver, which tries every place and every idle plan, agreed on about 48,000 random
  runs, 3,500 of them on bays of ten or eleven. They mixed trucks, `--idle`, `--arrival` and
  `--save`, up to three runs in a row. It checked the moves, ties, rows of odds, refusals and the
  saved file.
- Eight kinds of error at each file operation of a save, over the bay's own file, another and a new
  one. Exit code 2 always left the old file, and 0 or 3 the new one.
- Saving through links, to devices, to a pipe and under odd names; a file that's removed or changed
  during the search; a killed run; and the program piped into itself.
- A byte-order mark, CR LF, UTF-16, a file that's doubled or cut short, names such as `stack`, `2`
  and `-G`, other alphabets, and the largest batch and height.
- Hill climbs for slow bays with `--idle`, and wide bays by hand. None took over 7 seconds.
- Slips planted in a copy, to see what the claims allow. It still proved when it served only the
  first truck, cut `--idle` to 3, planned idle moves without the arrival, printed the odds of the
  bay from before the trucks, and wrote the wrong text or nothing while reporting a save. README.md
  now says that these parts are only tested.

## 2027-01-09, a second review, of commit 01f61c1
Two more bugs, one rare and one small, and again none in the odds or the advice. The code hasn't
changed since the review above, so its bug and its questions are still open.

### Bug 1: a run can exit with 2 after it has changed FILE
It takes a disk that reports an error just after the new FILE is in place, and a second run that
saves before the first has ended. Here strace plays the disk, which stalls for a second and fails.

    cp example.bay bay
    strace -o trace -e inject=fsync:error=EIO:delay_enter=1s:when=2 \
      tmp/main bay -i 3 -a G:2 -s bay &
    sleep 0.5; tmp/main bay -t C -s bay > /dev/null
    wait $!; echo $?; cat bay

- **The right answer:** the first run prints its advice, warns to check FILE and exits with 3, as
  NOTES.md says, and as it does without the second run. Exit code 2 means that it saved nothing
  (rule 11, and the ticket's second "must hold").
- **What it did:** it printed only `dig: "bay": the system reported an error`, and exited with 2,
  every time. But its three idle moves and its arrival are in the file, which now has `stack G:2`,
  `stack D:1 E:3` and `stack F:2 B:2 A:1`. Nobody was told to make those moves, so the file no
  longer matches the yard. Running it again is refused, with "G is already in the bay".

### Bug 2: a name can have a character that shows as a blank
The character is U+2800, the blank Braille pattern. A planner is only likely to get it by pasting.

    printf 'height 2\nstack A:1 B:2\nstack\n' > bay
    tmp/main bay -a "$(printf 'A\342\240\200:1')" -s bay

- **The right answer:** a wrong option, with exit code 2, as for a zero-width space. NOTES.md says
  that a name has no space or invisible character.
- **What it did:** it exited with 0, and saved what looks like a second A. A bay's file accepts such
  a name too, and likewise one with U+FFF9 to U+FFFB or U+1D159.

### For the owner to decide
Each of these was tried, and may be as you want it.
1. **Should `-a=G:2` be refused?** `example.bay -a=G:2 -s example.bay` exits with 0, and saves a
   container named `=G`. The advice doesn't name the arrival, so it only shows in a later run, where
   `-t G` gets "G isn't in the bay". `-a=C:1` is taken in though C is there. `-s=FILE` and `-i=2`
   are refused.
2. **Should a second `--save` be refused?** `bay -t C -s bay -s backup` exits with 0 and writes only
   `backup`, so C is still in `bay`. It's like the second `--arrival` above.
3. **Should a `#` hide containers on a `stack` line?** With `stack #1 A:1 B:2`, or a name such as
   `#4471:2`, the rest of the line is a comment, as NOTES.md says. The drawing shows that they're
   missing, but with `--save` over that file, the same run has already erased them.
4. **Should a save reach a file's other hard links?** After `ln bay other`, `bay -t C -s other`
   exits with 0, and leaves C in `bay`. The two names are separate files from then on.

### What was tried
- About 10,000 saves with a fault: every error number at the writes, the syncs, the rename and each
  call after it, errors that persist, a second error after the first, and SIGINT, SIGTERM and SIGHUP
  at each call. FILE was always the old bay or the new one. Exit code 2 came with the new one only
  when a failed sync was followed by a false "no such file" or "file too large".
- Two runs on a real disk, with one paused or killed at each of its system calls in turn, by the
  same name and through links to the file and its folder. In 774 tries no change was lost, no run
  hung, and no temporary file outlasted the next save.
- 24,000 random bays of up to 30 stacks, checked from the printed text alone. Rows of the arrival's
  table matched `--arrival`, decimals and percents matched their fractions, and drawings matched the
  moves. Shuffling the stacks or using huge batches changed no odds, and more spare stacks changed
  no advice. Emptying a bay in one run gave the same moves as a run for each truck.
- Options that are joined, reordered, repeated, misspelled or missing a value. Closed and redirected
  streams, a bay typed at a terminal, a hang-up partway, a slow pipe, and few file descriptors. A
  save kept the file's mode and owner. All runs were as root, so a real "permission denied" wasn't
  tried.
- 8,000 more bays in hill climbs, and 512 runs on tall towers with 1 to 12 empty stacks. None took
  over 5 seconds, or over 2 with up to six stacks and a height limit of up to five.
