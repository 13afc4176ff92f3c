// Where the frames go. A terminal gets each one over the last, at a pace that can be watched, and
// anything else gets them one after another.
import colors { ColorSupport }
import io
import ./hoop { HoopSize }
import ./picture
import ./sampler { Sampler }

// Below the picture are its caption and the line that the cursor waits on.
const extra_rows = picture.title_rows + 2

// The columns and rows that a terminal needs for a hoop.
pub fn room_needed(size: HoopSize) -> (Int, Int) {
  (2 * size + picture.key_columns, size + extra_rows)
}

// The largest hoop that fits on a terminal, if any does.
pub fn largest_hoop(columns: Int, rows: Int) -> HoopSize? {
  claim every size: HoopSize {
    (room_needed(size).0 <= columns and room_needed(size).1 <= rows)
      == (result is some(largest) and size <= largest)
  }

  HoopSize.of(min(min((columns - picture.key_columns) / 2, rows - extra_rows), 50))
}

type Complaint { message: Text, until: MonotonicTime }

pub type Screen {
  palette: ColorSupport,
  is_in_place: Bool,
  pub readonly frame_time: Duration,
  // In place, the first of these that there is stands in for the caption.
  complaint: Complaint? = none,
  choices: Text? = none,
}

pub fn Screen.new(palette: ColorSupport, is_in_place: Bool, frame_time: Duration) -> Screen {
  Screen { palette, is_in_place, frame_time }
}

const cursor_home = "\u{1b}[H"
const erase_rest_of_line = "\u{1b}[K"
const erase_rest_of_screen = "\u{1b}[J"

// Scrolls what's on a terminal out of the way, so that the frames don't overwrite it.
pub fn make_room(rows: Int) {
  for _ in 1..rows { Console.print("") }
}

pub fn Screen.show(self, sampler: Sampler) {
  // No frame is drawn in place unless the window has just been measured, and wasn't too small.
  claim before picture.lines(drawn, _) {
    (columns, rows) = room_needed(drawn.hoop.size)
    not @is_in_place
      or last Terminal.size(:output) returned :unknown
      or last Terminal.size(:output) returned :ok(width, height)
        and width >= columns
        and height >= rows
  }

  lines = picture.lines(sampler, @palette)
  caption = @caption(sampler)
  if @is_in_place {
    body = lines.join("{erase_rest_of_line}\n")
    Console.print("{cursor_home}{body}{erase_rest_of_line}\n{caption}{erase_rest_of_screen}")
  } else {
    Console.print("{lines.join("\n")}\n{caption}")
  }
}

// The last frame is there to be kept, so it always has its own caption.
fn Screen.caption(self, sampler: Sampler) -> Text {
  own = picture.caption(sampler.mood())
  if sampler.is_finished() { own } else { @complaint?.message else @choices else own }
}

// Asks for a command, if anyone is there to type one. It stays out of a file or a pipe.
pub fn Screen.prompt(edit self, sampler: Sampler, choices: Str) {
  if @is_in_place {
    @choices = choices
    @show(sampler)
  } else if Terminal.is_terminal(:input) {
    io.print_error(choices)
  }
}

pub fn Screen.drop_prompt(edit self) { @choices = none }

// In place, the message stands in for the caption long enough to be read.
pub fn Screen.complain(edit self, sampler: Sampler, message: Str) {
  if @is_in_place {
    @complaint = Complaint { message, until: Clock.monotonic() + 1s }
    @show(sampler)
  } else {
    io.print_error(message)
  }
}

pub fn Screen.is_complaining(self) -> Bool { @complaint is not none }

// Takes down a complaint that has had its time.
pub fn Screen.refresh(edit self, sampler: Sampler) {
  if @complaint is some(complaint) and complaint.until <= Clock.monotonic() {
    @complaint = none
    @show(sampler)
  }
}

// The terminal has echoed a line, and scrolled the frame if it only just fits.
pub fn Screen.wipe_typing(edit self, sampler: Sampler) {
  @complaint = none
  if @is_in_place { @show(sampler) }
}
