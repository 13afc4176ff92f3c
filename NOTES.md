# Notes

## Open questions
- The spec asks for a program that "reads and prints whole lines", but not what it reads. Here it
  reads one command a line, to play, step or stop, and plays to the end if there's no input.
- A waterline with nine tenths below it always passes nearer the rim than the middle. So the seams
  cross each other around the berg, and its heart stays blue. Seams through the middle would need a
  berg that floats higher, and the nine tenths was taken to matter more.

## Rules that must always hold
1. The berg turns only when its shape has put it off balance, and a balanced berg stays put.
2. At rest, about nine tenths of the berg lies underwater.
3. The water unpicks one stitch at a time, from the underwater edge. The berg stays in one piece,
   and turning never gains or loses a stitch.
4. Wherever the berg has rested, the waterline leaves a seam in a new color. Old seams turn with
   the ice, and disappear only where it melts.
5. Every freed thread joins the waves.
6. Every sampler ends after several rolls, inside its hoop, and its last frame stays.

## Other rules
- A lean of up to 23 degrees counts as the same rest, and leaves no new seam.
- The water only unpicks while the berg is still, and waits five seconds after each roll. Wet ice
  takes as long to turn white, and is blue again as soon as it goes under.
- About half of the berg is always left at the end, or more.
- Where seams cross, the later one is on top. A thread from a seam keeps its color in the waves.
- With 16 colors or none, each seam has a symbol, and ice in the air is `xx` until it dries to `XX`.
- A terminal that's too small for the hoop is refused with exit code 2, except with `--last`. One
  that doesn't give its size, or can't be drawn on, gets the frames one after another.
- A file or a pipe gets a hoop of 34 rows, which is 80 columns wide. Prompts and complaints stay out
  of it.
- A line that isn't a command is reported, and the program asks again.
