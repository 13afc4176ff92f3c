# Reviews

## 2027-01-07, of fdfd92a
One small bug. No panic, lost file, or wrong frame, chart or picture turned up.

### Bug: a long report of a failed save scrolls the title away
- **Input:** In a terminal of 80 columns and 24 rows, where the folder exists, run
  `tmp/main --picture Pictures/presents/iceberg-sampler-for-ann-and-bo-2027.png`. At the prompt,
  make a file of that name from another terminal, and then type `e`.
- **Right answer:** The failure is reported under the whole frame, as it is for `--picture a.png`.
  The ticket for pictures says "with the frame left showing", and NOTES.md says that the report
  mustn't scroll the title away. With no picture saved, only the title gives the sampler's number.
- **What it did:** The report wrapped, and the title went off the top of the window. It's still in
  the scrollback. The exit code and the other file are as they should be. The same happens at 80 by
  25 and 80 by 30, and at 54 by 24 when the picture's folder has been removed.

### For the owner to decide
NOTES.md allows the first three, and says nothing of the last.
1. **A name can land in the sky.** With `--seed 3306 --size 21 --last --name "Grandma Rose"`, it's
   above the berg, between two stars of its own color, and reads `+GRANDMA ROSE+`. With 18
   characters, that happens to 4 of the 10,000 numbers that a run can pick at size 21: 730, 3306,
   3717 and 7446. It hides the stars that were there.
2. **A long name is seldom in its usual row at size 21,** which is what an 80 by 24 terminal gets.
   With 18 characters, it's one row higher for 76% of those numbers.
3. **A name can touch a thread,** which without color looks like punctuation.
   `--seed 730 --size 21 --last --name "Ann & Bo, 2027"` prints `─~ANN & BO, 2027`.
4. **Ctrl-Z and then `fg` at the prompt doesn't draw the frame again.** Its top stays scrolled away,
   with the shell's lines under it, until a line is typed.

### What I tried
- The last frame, with an 18-character name, of all 10,000 numbers at size 21, and of about 1,500
  samplers at sizes 22 to 50. Each found a berg, and had room for the whole name.
- Odd names: empty, like an option, given twice, with a line break, and not ASCII or not UTF-8.
- Pictures: 166 of frames in play, with the needle at each edge, and the largest number in the
  smallest hoop. I looked at a few, and at the lettering. Those saved on a terminal, at the end or
  after `q`, had the same bytes as those from a pipe.
- Saving through links, to folders and devices, under the longest name, past a limit on file size,
  with the output closed or full, and from four runs at once.
- Commands: huge numbers, a 100 MB line, bad bytes, a line that comes in parts, closed input, and
  the program's own frames as its input.
- In tmux: a window that only just fits, `e` and `q` while it's too small, a line that wraps,
  Ctrl-C, Ctrl-D, Ctrl-Z, pipes at either end, and no color. Also a name in 16 and 256 colors.
