// Where the frames go. A terminal gets each one over the last, at a pace that can be watched, and
// anything else gets them one after another.
import colors { ColorSupport }
import io
import tasks
import ./hoop { HoopSize }
import ./picture
import ./sampler { Sampler }

// Below the picture are its caption and the line that the cursor waits on.
const extra_rows = picture.title_rows + 2

// The columns and rows that a terminal needs for a hoop.
pub fn room_needed(size: HoopSize) -> (Int, Int) {
  (2 * size + picture.key_columns, size + extra_rows)
}

// The largest hoop that fits on a terminal, if any does.
pub fn largest_hoop(columns: Int, rows: Int) -> HoopSize? {
  claim every size: HoopSize {
    (room_needed(size).0 <= columns and room_needed(size).1 <= rows)
      == (result is some(largest) and size <= largest)
  }

  HoopSize.of(min(min((columns - picture.key_columns) / 2, rows - extra_rows), 50))
}

pub data Screen { palette: ColorSupport, is_in_place: Bool, frame_time: Duration? }

const cursor_home = "\u{1b}[H"
const erase_rest_of_line = "\u{1b}[K"
const erase_rest_of_screen = "\u{1b}[J"

// Scrolls what's on a terminal out of the way, so that the frames don't overwrite it.
pub fn make_room(rows: Int) {
  for _ in 1..rows { Console.print("") }
}

pub fn Screen.show(self, sampler: Sampler) { @show_with(sampler, picture.caption(sampler.mood())) }

fn Screen.show_with(self, sampler: Sampler, caption: Str) {
  lines = picture.lines(sampler, @palette)
  if @is_in_place {
    body = lines.join("{erase_rest_of_line}\n")
    Console.print("{cursor_home}{body}{erase_rest_of_line}\n{caption}{erase_rest_of_screen}")
  } else {
    Console.print("{lines.join("\n")}\n{caption}")
  }
}

// Asks for a command, if anyone is there to type one. It stays out of a file or a pipe.
pub fn Screen.prompt(self, sampler: Sampler, choices: Str) {
  if @is_in_place {
    @show_with(sampler, choices)
  } else if Terminal.is_terminal(:input) {
    io.print_error(choices)
  }
}

// In place, the message stands in for the caption long enough to be read.
pub fn Screen.complain(self, sampler: Sampler, message: Str) {
  if @is_in_place {
    @show_with(sampler, message)
    _ = tasks.sleep(1s)
  } else {
    io.print_error(message)
  }
}

pub fn Screen.wait_for_next_frame(self) {
  if @frame_time is some(time) { _ = tasks.sleep(time) }
}
