// Draws over this run's last drawing in a terminal, and erases no other line.
//
// The last drawing is found from the cursor and not from the window's top, where a terminal that
// has grown shows lines from its scrollback, perhaps before it tells its new size. Whatever may be
// above that drawing is then scrolled away. `after` counts the rows, and `way_to_top` uses them.
import sockets { SignalQueue }
import ./screen { take_disturbances }
import ./window { Window, measure }

// The rows just above the cursor that are this run's to draw over.
type OwnRows =
  | unknown         // Even the cursor's row may be someone else's.
  | at_top(Int)     // There are this many, and they start in the window's top row.
  | displaced(Int)  // There are at least this many, and the window may show something above them.

type Event =
  | drawn(rows: Int)
  | shifted    // The rows may have moved or wrapped, as when the window is resized.
  | echoed     // A typed line has taken one row or more.
  | suspended  // The shell has had the terminal.

table after(own_rows: OwnRows, event: Event) -> OwnRows {
  _                                 | :drawn(rows) => :at_top(rows)
  _                                 | :suspended   => :unknown
  :unknown                          | _            => :unknown
  :at_top(rows) or :displaced(rows) | :shifted     => :displaced(rows)
  :at_top(rows) or :displaced(rows) | :echoed      => :displaced(rows + 1)
}

// Takes the cursor to the window's top row, with no one else's line in that row or below it.
fn way_to_top(own_rows: OwnRows, window: Window?) -> Text {
  match own_rows {
    :unknown => "\n" + scroll_away_above(window)
    :at_top(rows) => "\r" + cursor_up(rows)
    :displaced(rows) => "\r" + cursor_up(rows) + scroll_away_above(window)
  }
}

fn cursor_up(rows: Int) -> Text {
  if rows == 0 { "" } else { "\u{1b}[{rows}A" }
}

// Scrolls away just the rows that are above the cursor, if the window's height is known.
fn scroll_away_above(window: Window?) -> Text {
  (_, height) = window else return ""
  "\n".repeat(height - 1) + cursor_up(height - 1)
}

const erase_rest_of_line = "\u{1b}[K"
const erase_rest_of_screen = "\u{1b}[J"

// This erases the rest from the second cell on, since tmux keeps a screen that's erased whole as
// scrollback.
const erase_from_row = "{erase_rest_of_line} {erase_rest_of_screen}\r"

pub type Pane {
  // The window as it was last measured.
  pub readonly window: Window? = none,
  own_rows: OwnRows = :unknown,
  signals: read SignalQueue,
}

pub fn Pane.new(signals: SignalQueue) -> Pane { Pane { signals } }

fn Pane.note(edit self, event: Event) { @own_rows = after(@own_rows, event) }

pub fn Pane.note_echo(edit self) { @note(:echoed) }

pub fn Pane.measure_again(edit self) {
  if replace(edit @window, measure()) != @window { @note(:shifted) }
}

// Takes note of the signals since the last call, and returns whether there were any.
pub fn Pane.hear(edit self) -> Bool {
  heard = take_disturbances(@signals)
  for signal in heard {
    @note(if signal == :cont { :suspended } else { :shifted })
  }

  not heard.is_empty()
}

// Draws lines that fit in the window, and leaves the cursor under them.
pub fn Pane.draw(edit self, lines: [Text]) {
  // Each row is erased from its start, or a terminal that once wrapped it might join it to the
  // next, and leave fewer rows than were counted.
  rows = lines.map(line => "{erase_rest_of_line}{line}")
  @write_over("{rows.join("\n")}{erase_rest_of_screen}\n")
}

// Draws plain lines that may be too long for the window.
pub fn Pane.draw_wrapping(edit self, take lines: List<Text>, window: Window) {
  (width, height) = window

  // With no row to spare, a last line break would scroll them away.
  if lines.sum(line => line.size.ceil_div(width)) < height { lines.push("") }
  @write_over(erase_from_row + lines.join("\n"))

  // They may have taken more rows than were counted.
  @note(:shifted)
}

fn Pane.write_over(edit self, drawing: Str) {
  // Ctrl-Z may have come while the drawing was being made.
  _ = @hear()
  Stdout.write(way_to_top(@own_rows, @window) + drawing)
  _ = Stdout.flush()
  @note(:drawn(drawing.count("\n")))

  // With commands from elsewhere, nothing tells of a line that the terminal has echoed.
  if not Terminal.is_terminal(:input) { @note(:shifted) }
}
