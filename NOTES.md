# Notes

## Open questions
- The spec asks for a program that "reads and prints whole lines", but not what it reads. Here it
  reads one command a line, to play, step or stop, and plays to the end if there's no input.
- A waterline with nine tenths below it always passes nearer the rim than the middle. So the seams
  cross each other around the berg, and its heart stays blue. Seams through the middle would need a
  berg that floats higher, and the nine tenths was taken to matter more.

## Rules that must always hold
1. The berg turns only when its shape has put it off balance, and a balanced berg stays put.
2. At rest, about nine tenths of the berg lies underwater.
3. The water unpicks one stitch at a time, from the underwater edge. The berg stays in one piece,
   and turning never gains or loses a stitch.
4. Wherever the berg has rested, the waterline leaves a seam in a new color. Old seams turn with
   the ice, and disappear only where it melts.
5. Every freed thread joins the waves.
6. Every sampler ends after several rolls, inside its hoop, and its last frame stays.
