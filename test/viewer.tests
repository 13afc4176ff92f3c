// Someone at a simulated terminal, who types, resizes the window and sees what's drawn in it.
import extra/tui
import server/scenarios { HostProcess, start_command }

pub const prompt = "Enter: play  r: roll  N: N frames  e: end  q: quit"
pub const complaint = "That isn't one of the commands."

// What follows the caption of a frame that's drawn in place.
const end_of_frame = "\u{1b}[J\r\n"

// Enough for all the lines, even in a window that wraps them at every column.
const scrollback_lines = 100_000

// Lines of text, without the spaces at their ends.
pub type Rows = List<Text>

pub fn rows_of(text: Str) -> Rows { text.trim_end().lines().map(line => "{line.trim_end()}") }

// The rows that a line takes in a window.
pub fn wrapped(line: Str, columns: Int) -> Rows {
  line.bytes.chunks(columns).map(row => row.trim_end().utf8_lossy())
}

// A frame without its caption.
pub fn picture_of(frame: Rows) -> Rows { frame[..frame.size - 1] }

pub fn captioned(frame: Rows, caption: Str) -> Rows { picture_of(frame) + ["{caption}"] }

pub type Viewer {
  pub readonly process: HostProcess,
  // All that the window showed, each time that a frame was drawn in place.
  pub readonly seen: List<Rows> = [],
  pane: tui.Pane,
  bytes_read: Size = 0,
  // The lines that the shell and its other commands have printed.
  other_lines: List<Text> = [],
}

// The program starts just after `seq 100`.
pub fn Viewer.new(arguments: Str, columns: Int, rows: Int, piped_input: [u8]? = none) -> Viewer {
  process = start_command(arguments, piped_input: piped_input, has_terminal: true)
  process.resize(columns, rows)
  var viewer = Viewer { process, pane: tui.Pane.new(columns, rows, scrollback_lines) }
  viewer.print_other(List.filled_by(100, at => "{at + 1}"))
  viewer.watch(1ms)
  viewer
}

pub fn Viewer.window(self) -> Rows { rows_of(@pane.frame(0).text()) }

pub fn Viewer.print_other(edit self, lines: [Text]) {
  for line in lines { _ = @pane.push("{line}\r\n") }
  @other_lines.extend(lines)
}

// The first of the other lines that's no longer in its turn, in the scrollback or the window.
pub fn Viewer.lost_line(self) -> Text? {
  var text = "", found = 0
  for number in @pane.lines_scrolled - @pane.scrollback_size()..@pane.lines_scrolled + @pane.rows {
    for run in @pane.row(number) { text.add(run.text) }
  }

  for line in rows_of(text) {
    if @other_lines.get(found) == line { found += 1 }
  }

  @other_lines.get(found)
}

// Lets some time pass, unless the program exits first.
pub fn Viewer.watch(edit self, time: Duration) {
  _ = @process.wait_for_exit(time)
  output = @process.terminal_output()
  drawings = output[@bytes_read..].split_text(end_of_frame).list()
  for at, drawing in drawings {
    _ = @pane.push(drawing)
    if at < drawings.size - 1 {
      _ = @pane.push(end_of_frame)
      @seen.push(@window())
    }
  }

  @bytes_read = output.size
}

// The simulated terminal has no echo, so this adds the one that a real terminal would.
pub fn Viewer.type_line(edit self, line: Str) {
  _ = @pane.push("{line}\r\n")
  @process.type_text("{line}\r")
  @watch(1ms)
}

pub fn Viewer.resize(edit self, columns: Int, rows: Int) {
  @pane.resize(columns, rows)
  @process.resize(columns, rows)
}

// Presses Ctrl-Z, and runs a command that prints some lines.
pub fn Viewer.suspend(edit self, lines: [Text]) {
  @process.signal(:stop)
  @watch(1ms)
  _ = @pane.push("^Z\r\n")
  @print_other(lines)
}

pub fn Viewer.resume(edit self) {
  @print_other(["$ fg"])
  @process.signal(:cont)
}

// The window changes, but the program isn't told. tmux may hold a new size back for a while.
pub fn Viewer.resize_untold(edit self, columns: Int, rows: Int) { @pane.resize(columns, rows) }

// The pictures in some frames, with each counted once however long it stayed.
pub fn film(frames: [Rows]) -> List<Rows> {
  var pictures = frames.map(frame => picture_of(frame))
  pictures.dedup()
  pictures
}
