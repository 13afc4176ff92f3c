// Someone at a simulated terminal, who types, resizes the window and sees what's drawn in it.
import extra/tui
import server/scenarios { HostProcess, start_command }

pub const prompt = "Enter: play  r: roll  N: N frames  e: end  q: quit"
pub const complaint = "That isn't one of the commands."

const cursor_home = "\u{1b}[H"

// Lines of text, without the spaces at their ends.
pub type Rows = List<Text>

pub fn rows_of(text: Str) -> Rows { text.trim_end().lines().map(line => "{line.trim_end()}") }

// A frame without its caption.
pub fn picture_of(frame: Rows) -> Rows { frame[..frame.size - 1] }

pub fn captioned(frame: Rows, caption: Str) -> Rows { picture_of(frame) + ["{caption}"] }

pub type Viewer {
  pub readonly process: HostProcess,
  // All that the window showed, each time that a frame was drawn in place.
  pub readonly seen: List<Rows> = [],
  pane: tui.Pane,
  bytes_read: Size = 0,
}

pub fn Viewer.new(arguments: Str, columns: Int, rows: Int, piped_input: [u8]? = none) -> Viewer {
  process = start_command(arguments, piped_input: piped_input, has_terminal: true)
  process.resize(columns, rows)
  var viewer = Viewer { process, pane: tui.Pane.new(columns, rows, 100) }
  viewer.watch(1ms)
  viewer
}

pub fn Viewer.window(self) -> Rows { rows_of(@pane.frame(0).text()) }

// Lets some time pass, unless the program exits first.
pub fn Viewer.watch(edit self, time: Duration) {
  _ = @process.wait_for_exit(time)
  output = @process.terminal_output()
  for at, drawing in output[@bytes_read..].split_text(cursor_home).list() {
    if at > 0 { _ = @pane.push(cursor_home) }
    _ = @pane.push(drawing)
    if at > 0 and drawing.contains("Iceberg Sampler") { @seen.push(@window()) }
  }

  @bytes_read = output.size
}

// The simulated terminal has no echo, so this adds the one that a real terminal would.
pub fn Viewer.type_line(edit self, line: Str) {
  _ = @pane.push("{line}\r\n")
  @process.type_text("{line}\r")
  @watch(1ms)
}

pub fn Viewer.resize(edit self, columns: Int, rows: Int) {
  @pane.resize(columns, rows)
  @process.resize(columns, rows)
}

// The pictures in some frames, with each counted once however long it stayed.
pub fn film(frames: [Rows]) -> List<Rows> {
  var pictures = frames.map(frame => picture_of(frame))
  pictures.dedup()
  pictures
}
