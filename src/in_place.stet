// Draws each frame over the last, with a prompt or a complaint where its caption goes.
import colors { ColorSupport }
import sockets { SignalQueue }
import ./hoop { HoopSize }
import ./pane { Pane }
import ./sampler { Sampler }
import ./screen { Screen }
import ./text_frame
import ./window { Window, is_too_small, measure, room_needed }

type Complaint { message: Text, until: MonotonicTime }

pub type InPlace {
  palette: ColorSupport,
  pane: Pane,
  last_shown: Int = 0,
  // The first of these that there is stands in for the caption.
  complaint: Complaint? = none,
  choices: Text? = none,
}

pub fn InPlace.new(palette: ColorSupport, signals: SignalQueue) -> InPlace {
  InPlace { palette, pane: Pane(signals) }
}

pub InPlace is Screen {
  fn show(edit self, sampler: Sampler) { @draw(sampler) }

  fn has_room(self, sampler: Sampler) -> Bool { not is_too_small(@pane.window, sampler.hoop.size) }

  fn frame_shown(self) -> Int { @last_shown }

  fn prompt(edit self, sampler: Sampler, choices: Str) {
    @choices = choices
    @draw(sampler)
  }

  fn drop_prompt(edit self) { @choices = none }

  fn complain(edit self, sampler: Sampler, message: Str) {
    @complaint = Complaint { message, until: Clock.monotonic() + 1s }
    @draw(sampler)
  }

  fn is_complaining(self) -> Bool { @complaint is not none }

  // The echo has scrolled a frame that only just fits.
  fn wipe_typing(edit self, sampler: Sampler) {
    @complaint = none
    @pane.note_echo()
    @draw(sampler)
  }

  // The signal catches a window that has shrunk and grown back, and measuring catches one that sent
  // none.
  fn refresh(edit self, sampler: Sampler) {
    was_disturbed = @pane.hear()
    has_expired = @complaint is some(complaint) and complaint.until <= Clock.monotonic()
    if has_expired { @complaint = none }
    if has_expired or was_disturbed or measure() != @pane.window { @draw(sampler) }
  }
}

// Draws the frame, or in its place asks for a window that would hold it.
pub fn InPlace.draw(edit self, sampler: Sampler) {
  // No frame is drawn unless the window has just been measured, and wasn't too small.
  claim before text_frame.lines(drawn, _) {
    (columns, rows) = room_needed(drawn.hoop.size)
    last Terminal.size(:output) returned :unknown
      or last Terminal.size(:output) returned :ok(width, height)
        and width >= columns
        and height >= rows
  }

  @pane.measure_again()
  if @pane.window is some(window) and not @has_room(sampler) {
    @ask_for_room(window, sampler.hoop.size)
    return
  }

  @last_shown = sampler.frame
  @pane.draw(text_frame.lines(sampler, @palette) + [@caption(sampler)])
}

fn InPlace.ask_for_room(edit self, window: Window, size: HoopSize) {
  (columns, rows) = room_needed(size)
  var lines: List<Text> = ["Enlarge the window to {columns} columns and {rows} rows."]
  if @complaint is some(complaint) { lines.push(complaint.message) }
  @pane.draw_wrapping(lines, window)
}

// The last frame is there to be kept, so it always has its own caption.
fn InPlace.caption(self, sampler: Sampler) -> Text {
  own = text_frame.caption(sampler.mood())
  if sampler.is_finished() { return own }
  @complaint?.message else @choices else own
}
