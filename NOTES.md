# Notes

## Open questions
- What should a run do after Ctrl-Z and `bg`? The ticket only speaks of `fg`. For now it plays on,
  and draws over the window that the shell is using, so rule 17 doesn't hold for `bg`.

## Rules that must always hold
1. The berg turns only when its shape has put it off balance, and a balanced berg stays put.
2. At rest, about nine tenths of the berg lies underwater.
3. The water unpicks one stitch at a time. In the frame before, that stitch is underwater and
   touches water by a side or a corner. Water is any square that isn't ice, in the running stitch's
   row or below it. Turning never adds or removes a printed stitch.
4. In every frame, still or turning, the printed berg is one piece with no holes. Each stitch is
   joined to all the others, and each other square to the outside, by sides or corners.
5. Wherever the berg has rested, the waterline leaves a seam in a new color. Old seams turn with
   the ice, and disappear only where it melts, apart from the few stitches that a new slant costs,
   and up to three that a new seam is sewn across.
6. A seam that has been sewn shows at least three stitches in every later frame.
7. Every freed thread joins the waves, and shows there in the last frame.
8. Every sampler ends after five rolls and six seams, inside its hoop, and its last frame stays.
9. Pausing, resizing, suspending and mistyping never change the sampler: it has the same frames in
   the same order, and the same last frame.
10. No frame is drawn in place into a window known to be too small for it.
11. The number and size in a title stitch that sampler again, and no change to the program may give
    a pair a different sampler.
12. A chart or a picture has exactly the berg's stitches in its frame, each in its place and its
    thread, and a chart's counts are those of its grid.
13. A picture is saved whole or not at all, and never changes anything that was already there.
14. The same frame always gives a picture with the same bytes.
15. The whole of a name can be read in the last frame, and in its picture.
16. A signed sampler has the same berg as an unsigned one, in every frame.
17. Resizing or suspending never erases a line that the run didn't print. It stays in the window or
    the scrollback.
18. Within a second of `fg`, the frame is whole again, with its prompt if it had one, or the request
    for room shows.
19. The report of a save that fails at the end is never cut short, and closes with the title's
    number and size. If it takes one row, the whole frame still shows.

## Other rules
- A lean of up to 23 degrees counts as the same rest, and leaves no new seam.
- "Over it goes!" is said once for each roll, and never for a lean that comes back.
- Seams cross around the berg and its heart stays blue, since nine tenths underwater matters more
  than seams through the middle.
- Four samplers keep their first frames: 8 at size 26, 75 and 1 at size 34, and 24 at size 21.
- The water only unpicks while the berg is still, and waits five seconds after each roll. Wet ice
  takes as long to turn white, and is blue again as soon as it goes under.
- As a stitch melts, the berg may shift by a square, to stay in the middle and nine tenths under.
- About half of the berg is always left at the end, or more.
- Where seams cross, the later one is on top. A thread from a seam keeps its color in the waves.
- The berg may pass in front of the waves as it rolls, but they keep off the place where it ends up.
- With 16 colors or none, each seam has a symbol, and ice in the air is `xx` until it dries to `XX`.
- With 16 colors, the cloth is black. Each seam still has a color of its own, which its threads keep.
- A terminal that starts too small for the hoop is refused with exit code 2, except with `--last`,
  `--rest` or `--chart`. One that doesn't give its size, or can't be drawn on, gets the frames one
  after another.
- A frame that's drawn in place starts in the window's top row. What was above it is scrolled away,
  with one empty line after it, and so is whatever a larger window brings back.
- After `fg`, a terminal that gets the frames one after another gets the latest again, and its
  prompt. A file or a pipe doesn't.
- While the window is too small, `q` quits and leaves the request for room. Of other commands, the
  latest is carried out once there's room, from the frame that last showed. A mistake is reported
  under the request.
- A file or a pipe gets a hoop of 34 rows, which is 80 columns wide. Prompts and complaints stay out
  of it.
- A line that isn't a command is reported, and the program asks again or plays on. Where frames are
  drawn in place, the report stands in for the caption for a second, but never in the last frame.
- Enter at the prompt plays to the end, even if it was an `r` or a number that was paused.
- Lines that are typed after Ctrl-D are still obeyed. One that comes along with the last frame is
  dropped, and one that comes after `q` is left for the shell.
- `--chart` with `--last` is the chart of rest 6.
- A chart that's under ten stitches wide has an empty line where its columns' numbers would be.
- After `q` in a window that never had room for a frame, the picture is of the first frame.
- A picture shows the stitch that the needle is passing through, though a terminal hides half of it.
- A picture's file name is taken even by a folder or a broken link. Missing folders aren't made.
- A run whose output is lost, as after `| head`, doesn't end with 0, and so saves no picture.
- Once the whole picture has its name, it counts as saved, even if its folder can't then be synced.
- Ctrl-C during the save itself may come too late to stop it, and the run then ends with 0.
- If saving fails in a window with no row to spare, the report has no line break after it, since
  that would scroll the title away.
- A name never hides a freed thread or the berg, and never moves them. Where they leave it no room
  in the third row from the bottom, it's centered in the nearest row that has room, or the higher of
  two. It may hide stars or the sea's running stitch.
- A name keeps a column clear of the berg at each end, since a seam's symbols could be read as
  letters. It may touch a thread.
- If no row has room for a name, the run is refused with exit code 1 before the first frame.
- Whatever follows `--name` is the name, even if it starts with `-`. Spaces inside it are all kept,
  and a tab at its end is refused.
- In a picture, a signed name has a slash through each zero, to tell it from an O.
