// Where the frames go. A terminal gets each one over the last, at a pace that can be watched, and
// anything else gets them one after another.
import colors { ColorSupport }
import io
import sockets { SignalQueue }
import unix { SignalKind }
import ./hoop { HoopSize, title_rows }
import ./sampler { Sampler }
import ./text_frame

// Below the hoop are its caption and the line that the cursor waits on.
const extra_rows = title_rows + 2

// The columns and rows that a terminal needs for a hoop.
pub fn room_needed(size: HoopSize) -> (Int, Int) {
  (2 * size + text_frame.key_columns, size + extra_rows)
}

// The largest hoop that fits on a terminal, if any does.
pub fn largest_hoop(columns: Int, rows: Int) -> HoopSize? {
  claim every size: HoopSize {
    (room_needed(size).0 <= columns and room_needed(size).1 <= rows)
      == (result is some(largest) and size <= largest)
  }

  HoopSize.of(min(min((columns - text_frame.key_columns) / 2, rows - extra_rows), 50))
}

// A terminal's columns and rows.
pub type Window = (Int, Int)

// This is none if output isn't a terminal, or is one that doesn't give its size.
pub fn measure() -> Window? {
  if Terminal.size(:output) is :ok(columns, rows) { some((columns, rows)) } else { none }
}

pub fn is_too_small(window: Window?, size: HoopSize) -> Bool {
  (columns, rows) = room_needed(size)
  window is some((width, height)) and (width < columns or height < rows)
}

type Complaint { message: Text, until: MonotonicTime }

pub type Screen {
  palette: ColorSupport,
  is_in_place: Bool,
  pub readonly frame_time: Duration,
  // The number of the frame that last showed, or of the first if none has.
  pub readonly frame_shown: Int = 0,
  // In place, the first of these that there is stands in for the caption.
  complaint: Complaint? = none,
  choices: Text? = none,
  // The window as it was when it was last drawn on in place.
  window: Window? = none,
  // At least this many rows above the cursor are this run's to draw over. If it's none, even the
  // cursor's row may be someone else's.
  own_rows: Int? = none,
  // Whether the window may show something above those rows.
  is_displaced: Bool = true,
  signals: read SignalQueue? = none,
}

pub fn Screen.new(palette: ColorSupport, is_in_place: Bool, frame_time: Duration) -> Screen {
  Screen { palette, is_in_place, frame_time }
}

// The signals for a resize, and for the end of a stop by Ctrl-Z.
pub const disturbances: List<SignalKind> = [:winch, :cont]

// The same screen, which hears of its disturbances from a queue.
pub fn Screen.hearing(take self, signals: SignalQueue) -> Screen { Screen { ..self, signals } }

// Takes note of the disturbances since the last call, and returns them.
fn Screen.hear(edit self) -> List<SignalKind> {
  queue = @signals else return []
  var heard = List<SignalKind>()
  while queue.next(wait: 0s) is some(signal) { heard.push(signal) }
  if not heard.is_empty() { @is_displaced = true }

  // The shell has had the terminal.
  if heard.has(:cont) { @own_rows = none }
  heard
}

const erase_rest_of_line = "\u{1b}[K"
const erase_rest_of_screen = "\u{1b}[J"

// This erases the rest from the second cell on, since tmux keeps a screen that's erased whole as
// scrollback.
const erase_from_row = "{erase_rest_of_line} {erase_rest_of_screen}\r"

fn cursor_up(rows: Int) -> Text {
  if rows == 0 { "" } else { "\u{1b}[{rows}A" }
}

// Scrolls away just the rows that are above the cursor.
fn scroll_to_top(height: Int) -> Text { "\n".repeat(height - 1) + cursor_up(height - 1) }

// Writes over the last drawing. That's found from the cursor and not from the window's top, where a
// terminal that has grown shows lines from its scrollback, perhaps before it tells its new size.
fn Screen.draw_over(edit self, drawing: Str) {
  // Ctrl-Z may have come while the drawing was being made.
  _ = @hear()
  var way = if @own_rows is some(rows) { "\r{cursor_up(rows)}" } else { "\n" }
  if @is_displaced and @window is some((_, height)) { way.add(scroll_to_top(height)) }
  Stdout.write(way + drawing)
  _ = Stdout.flush()
  @own_rows = drawing.count("\n")

  // With commands from elsewhere, nothing tells of a line that the terminal has echoed.
  @is_displaced = not Terminal.is_terminal(:input)
}

// Reports a failure as the program ends. In a window that only just holds the frame, a line break
// would scroll the title away.
pub fn report_under_frame(size: HoopSize, message: Str) {
  if Terminal.is_terminal(:error) and measure() is some((_, rows)) and rows == size + extra_rows {
    _ = Stderr.write(message)
  } else {
    io.print_error(message)
  }
}

// Draws the frame, or in its place asks for a window that would hold it.
pub fn Screen.show(edit self, sampler: Sampler) {
  // No frame is drawn in place unless the window has just been measured, and wasn't too small.
  claim before text_frame.lines(drawn, _) {
    (columns, rows) = room_needed(drawn.hoop.size)
    not old @is_in_place
      or last Terminal.size(:output) returned :unknown
      or last Terminal.size(:output) returned :ok(width, height)
        and width >= columns
        and height >= rows
  }

  if @is_in_place {
    if replace(edit @window, measure()) != @window { @is_displaced = true }
  }

  if @window is some(window) and not @has_room(sampler) {
    @ask_for_room(window, sampler.hoop.size)
    return
  }

  @frame_shown = sampler.frame
  lines = text_frame.lines(sampler, @palette)
  caption = @caption(sampler)
  if @is_in_place {
    // Each row is erased from its start, or a terminal that once wrapped it might join it to the
    // next, and leave fewer rows than were counted.
    rows = (lines + [caption]).map(line => "{erase_rest_of_line}{line}")
    @draw_over("{rows.join("\n")}{erase_rest_of_screen}\n")
  } else {
    Console.print("{lines.join("\n")}\n{caption}")
  }
}

// Whether the frame is showing, and not the request for room.
pub fn Screen.has_room(self, sampler: Sampler) -> Bool {
  not is_too_small(@window, sampler.hoop.size)
}

fn Screen.ask_for_room(edit self, window: Window, size: HoopSize) {
  (columns, rows) = room_needed(size)
  var lines: List<Text> = ["Enlarge the window to {columns} columns and {rows} rows."]
  if @complaint is some(complaint) { lines.push(complaint.message) }

  // With no row to spare, a last line break would scroll the request away.
  (width, height) = window
  if lines.sum(line => line.size.ceil_div(width)) < height { lines.push("") }
  @draw_over(erase_from_row + lines.join("\n"))

  // It may have wrapped onto more rows than were counted.
  @is_displaced = true
}

// The last frame is there to be kept, so it always has its own caption.
fn Screen.caption(self, sampler: Sampler) -> Text {
  own = text_frame.caption(sampler.mood())
  if sampler.is_finished() or not @is_in_place { return own }
  @complaint?.message else @choices else own
}

// Asks for a command, if anyone is there to type one. It stays out of a file or a pipe.
pub fn Screen.prompt(edit self, sampler: Sampler, choices: Str) {
  @choices = choices
  if @is_in_place {
    @show(sampler)
  } else if Terminal.is_terminal(:input) {
    io.print_error(choices)
  }
}

pub fn Screen.drop_prompt(edit self) { @choices = none }

// In place, the message stands in for the caption long enough to be read.
pub fn Screen.complain(edit self, sampler: Sampler, message: Str) {
  if @is_in_place {
    @complaint = Complaint { message, until: Clock.monotonic() + 1s }
    @show(sampler)
  } else {
    io.print_error(message)
  }
}

pub fn Screen.is_complaining(self) -> Bool { @complaint is not none }

// Draws again if the terminal has been disturbed, or a complaint has had its time. The signal
// catches a window that has shrunk and grown back, and measuring catches one that sent none.
pub fn Screen.refresh(edit self, sampler: Sampler) {
  heard = @hear()
  if @is_in_place {
    has_expired = @complaint is some(complaint) and complaint.until <= Clock.monotonic()
    if has_expired { @complaint = none }
    if has_expired or not heard.is_empty() or measure() != @window { @show(sampler) }
  } else if heard.has(:cont) and Terminal.is_terminal(:output) {
    @show(sampler)
    if @choices is some(choices) { @prompt(sampler, choices) }
  }
}

// The terminal has echoed a line on one row or more, and scrolled the frame if it only just fits.
pub fn Screen.wipe_typing(edit self, sampler: Sampler) {
  @complaint = none
  @own_rows = @own_rows.map(rows => rows + 1)
  @is_displaced = true
  if @is_in_place { @show(sampler) }
}
