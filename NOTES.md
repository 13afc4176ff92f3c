# Notes

## Rules that must always hold
1. The berg turns only when its shape has put it off balance, and a balanced berg stays put.
2. At rest, about nine tenths of the berg lies underwater.
3. The water unpicks one stitch at a time. In the frame before, that stitch is underwater and
   touches water by a side or a corner. Water is any square that isn't ice, in the running stitch's
   row or below it. Turning never adds or removes a printed stitch.
4. In every frame, still or turning, the printed berg is one piece with no holes. Each stitch is
   joined to all the others, and each other square to the outside, by sides or corners.
5. Wherever the berg has rested, the waterline leaves a seam in a new color, which shows at least
   three stitches in every frame once it's sewn. Old seams turn with the ice, and disappear only
   where it melts, apart from the few stitches that a new slant costs, and up to three that a new
   seam is sewn across.
6. Every freed thread joins the waves, and shows there in the last frame.
7. Every sampler ends after five rolls and six seams, inside its hoop, and its last frame stays.
8. The number and size in a title stitch that sampler again, with the same frames in the same order.
   Pausing, resizing, suspending and mistyping never change it, and no change to the program may.
9. The whole of a name can be read in the last frame, and in its picture. In no frame does signing
   hide, move or change the berg or a freed thread.
10. A chart or a picture has exactly the berg's stitches in its frame, each in its place and its
    thread. A chart's counts are those of its grid, and a frame's picture always has the same bytes.
11. A picture is saved whole or not at all, and never changes anything that was already there.
12. The report of a save that fails at the end is never cut short, and closes with the title's
    number and size. If it takes one row, the whole frame still shows.
13. No frame is drawn in place into a window known to be too small for it.
14. Resizing, or Ctrl-Z and then `fg`, never erases a line that the run didn't print. It stays in
    the window or the scrollback. Within a second of `fg`, the frame is whole again, with its prompt
    if it had one, or the request for room shows.

## Other rules

### The berg and the sea
- A lean of up to 23 degrees counts as the same rest, and leaves no new seam. A roll is over 45
  degrees. "Over it goes!" is said once for each roll, and never for a lean that comes back.
- The water only unpicks while the berg is still, and waits five seconds after each roll. Wet ice
  takes as long to turn white, and is blue again as soon as it goes under.
- As a stitch melts, the berg may shift by a square, to stay in the middle and nine tenths under.
- About half of the berg is always left at the end, or more.
- Seams cross around the berg and its heart stays blue, since nine tenths underwater matters more
  than seams through the middle. Where they cross, the later one is on top.
- At a new slant, a seam may shift by a square from the row that it was sewn on. A diagonal takes
  three tenths fewer stitches than a level line, and a ragged edge may make a difference of four
  more.
- A thread from a seam keeps its color in the waves. The berg may pass in front of the waves as it
  rolls, but they keep off the place where it ends up.
- With 16 colors or none, each seam has a symbol, and ice in the air is `xx` until it dries to `XX`.
  With 16, the cloth is black, and each seam still has a color of its own.

### The terminal
- A terminal that starts too small for the hoop is refused with exit code 2, except with `--last`,
  `--rest` or `--chart`.
- A terminal that doesn't give its size, or can't be drawn on, gets the frames one after another.
  After `fg` it gets the latest again, and its prompt.
- A file or a pipe gets a hoop of 34 rows, which is 80 columns wide. It gets no prompt or complaint,
  and no frame again after `fg`.
- A frame that's drawn in place starts in the window's top row. What was above it is scrolled away,
  with one empty line after it, and so is whatever a larger window brings back.
- While the window is too small, `q` quits and leaves the request for room. Of other commands, the
  latest is carried out once there's room, from the frame that last showed.

### Commands
- A line that isn't a command is reported, and the program asks again or plays on. Where frames are
  drawn in place, the report stands in for the caption for a second, but never in the last frame. In
  a window that's too small, it goes under the request for room.
- Enter at the prompt plays to the end, even if it was an `r` or a number that was paused.
- Lines that are typed after Ctrl-D are still obeyed. One that comes along with the last frame is
  dropped, and one that comes after `q` is left for the shell.

### Charts and pictures
- A chart that's under ten stitches wide has an empty line where its columns' numbers would be.
- After `q` in a window that never had room for a frame, the picture is of the first frame.
- A picture shows the stitch that the needle is passing through, though a terminal hides half of it.
- A picture's file name is taken even by a folder or a broken link. Missing folders aren't made.
- A run whose output is lost, as after `| head`, doesn't end with 0, and so saves no picture.
- Once the whole picture has its name, it counts as saved and the run ends with 0, even if its
  folder can't then be synced, or Ctrl-C came during the save.
- If saving fails in a window with no row to spare, the report has no line break after it, since
  that would scroll the title away.

### Names
- Whatever follows `--name` is the name, even if it starts with `-`. Spaces inside it are all kept,
  and a tab at its end is refused.
- A name may hide stars or the sea's running stitch, and may touch a thread. It keeps a column clear
  of the berg at each end, since a seam's symbols could be read as letters.
- Of two rows with room that are as near to the usual one, a name takes the higher. If no row has
  room, the run is refused with exit code 1 before the first frame.
- In a picture, a name has a slash through each zero, to tell it from an O.
