# Reviews

## 2027-01-07, of fdfd92a
One small bug. No panic, lost file, or wrong frame, chart or picture turned up.

### Bug: a long report of a failed save scrolls the title away
- **Input:** In a terminal of 80 columns and 24 rows, where the folder exists, run
  `tmp/main --picture Pictures/presents/iceberg-sampler-for-ann-and-bo-2027.png`. At the prompt,
  make a file of that name from another terminal, and then type `e`.
- **Right answer:** The failure is reported under the whole frame, as it is for `--picture a.png`.
  The ticket for pictures says "with the frame left showing", and NOTES.md says that the report
  mustn't scroll the title away. With no picture saved, only the title gives the sampler's number.
- **What it did:** The report wrapped, and the title went off the top of the window. It's still in
  the scrollback. The exit code and the other file are as they should be. The same happens at 80 by
  25 and 80 by 30, and at 54 by 24 when the picture's folder has been removed.

### For the owner to decide
NOTES.md allows the first three, and says nothing of the last.
1. **A name can land in the sky.** With `--seed 3306 --size 21 --last --name "Grandma Rose"`, it's
   above the berg, between two stars of its own color, and reads `+GRANDMA ROSE+`. With 18
   characters, that happens to 4 of the 10,000 numbers that a run can pick at size 21: 730, 3306,
   3717 and 7446. It hides the stars that were there.
2. **A long name is seldom in its usual row at size 21,** which is what an 80 by 24 terminal gets.
   With 18 characters, it's one row higher for 76% of those numbers.
3. **A name can touch a thread,** which without color looks like punctuation.
   `--seed 730 --size 21 --last --name "Ann & Bo, 2027"` prints `─~ANN & BO, 2027`.
4. **Ctrl-Z and then `fg` at the prompt doesn't draw the frame again.** Its top stays scrolled away,
   with the shell's lines under it, until a line is typed.

### What I tried
- The last frame, with an 18-character name, of all 10,000 numbers at size 21, and of about 1,500
  samplers at sizes 22 to 50. Each found a berg, and had room for the whole name.
- Odd names: empty, like an option, given twice, with a line break, and not ASCII or not UTF-8.
- Pictures: 166 of frames in play, with the needle at each edge, and the largest number in the
  smallest hoop. I looked at a few, and at the lettering. Those saved on a terminal, at the end or
  after `q`, had the same bytes as those from a pipe.
- Saving through links, to folders and devices, under the longest name, past a limit on file size,
  with the output closed or full, and from four runs at once.
- Commands: huge numbers, a 100 MB line, bad bytes, a line that comes in parts, closed input, and
  the program's own frames as its input.
- In tmux: a window that only just fits, `e` and `q` while it's too small, a line that wraps,
  Ctrl-C, Ctrl-D, Ctrl-Z, pipes at either end, and no color. Also a name in 16 and 256 colors.

## 2027-01-07, a second review, of e1b3a26
One small bug, in the frames between the rests. The code is the same as in the review above.

### Bug: the water unpicks stitches that it doesn't touch
- **Input:** `printf '420\nq\n' | tmp/main --seed 17 --size 21`, and compare the last two frames.
- **Right answer:** The stitch that goes is one that meets the water. SPEC.md says that the water
  unpicks the berg's underside, and rule 3 of NOTES.md says "from the underwater edge". README.md
  and the owner allow a stitch that meets the water only at a corner, but no less than that.
- **What it did:** It took the second stitch of the gold seam, from the berg's top. That stitch has
  ice on both sides and on all three squares below, and is open only to the sky. It leaves a gap in
  the seam, and its thread, the `s`, starts there.

  ```text
  frame 419                                     frame 420
    ▄█▀   XX      XX@@XXXXXXXXXX       ▀█▄        ▄█▀   XX      XX@@XXXXXXXXXX       ▀█▄
   ▄█▀━ ━━ ━###################### ━━ ━━▀█▄      ▄█▀━━ ━━ ##s━##################━ ━━ ━▀█▄
   ██     ××××××@@××××××××××××××××××     ██      ██     ××××××@@××××××××××××××××××     ██
  ```

  It happens in about one sampler in five: at least 174 of 883, at small sizes and large. With
  `--seed 72 --size 21`, frame 834, and `--seed 8 --size 34`, frame 694, the stitch even has ice on
  all four sides, and meets only the sky, at one corner.

### For the owner to decide
1. **Mending that bug may break rule 11,** by which no change may give a number and a size a
   different sampler. If those stitches stay, the samplers that lose them today will change, and
   their saved titles won't bring them back. The other choice is to loosen rule 3.
2. **Making the window taller during a run erases earlier work from the scrollback.** In tmux, at 80
   by 24, run `seq 100; tmp/main --seed 1`, and at the prompt enlarge the window to 80 by 60. Lines
   65 to 100 are gone for good. With no resizing, or after shrinking and growing back, all 100 are
   kept. Neither README.md nor NOTES.md says what should happen.

### What I tried
- Every frame of 883 samplers at sizes 21 to 50, 1.3 million in all, read back by a checker of my
  own. It looked for tears, holes, lost seams and threads, a wrong depth at rest, white ice under
  water, wet ice at the end of a rest, and rolls that weren't announced once. It found only the bug
  above. The charts of 204 of those, at all six rests, matched their frames.
- Five titles gave the same frames on one core as on four, and the same, apart from the title's own
  line, as the program did before titles had a size.
- Sixty random runs of piped commands, with `r` near a rest's ends, capitals, spaces and CRLF. Each
  stopped at the right frame. Eighteen pictures from `--rest` had the same bytes as those from a
  count and `q`, and passed a separate check of the PNG's structure.
- The colors of a whole run in 16 and 256 colors, and `NO_COLOR`. Terminals from 0 by 0 to 65535 by
  65535, a terminal that's closed during a run, SIGTERM, and a start in the background. The
  terminal's settings were left as they were, and a paused run used next to no processor time.
- Numbers with signs, zeros and separators, and picture names that end in `/` or `.`.
