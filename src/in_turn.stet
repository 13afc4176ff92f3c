// Prints the frames one after another, for a file, a pipe or a terminal that can't be drawn on.
// Prompts and complaints go to standard error, so that they stay out of a file or a pipe.
import colors { ColorSupport }
import io
import sockets { SignalQueue }
import ./sampler { Sampler }
import ./screen { Screen, take_disturbances }
import ./text_frame

pub fn print_frame(sampler: Sampler, palette: ColorSupport) {
  lines = text_frame.lines(sampler, palette)
  Console.print("{lines.join("\n")}\n{text_frame.caption(sampler.mood())}")
}

pub type InTurn {
  palette: ColorSupport,
  signals: read SignalQueue,
  last_shown: Int = 0,
  choices: Text? = none,
}

pub fn InTurn.new(palette: ColorSupport, signals: SignalQueue) -> InTurn {
  InTurn { palette, signals }
}

pub InTurn is Screen {
  fn show(edit self, sampler: Sampler) {
    @last_shown = sampler.frame
    print_frame(sampler, @palette)
  }

  fn has_room(self, _sampler: Sampler) -> Bool { true }
  fn frame_shown(self) -> Int { @last_shown }

  fn prompt(edit self, _sampler: Sampler, choices: Str) {
    @choices = choices
    if Terminal.is_terminal(:input) { io.print_error(choices) }
  }

  fn drop_prompt(edit self) { @choices = none }
  fn complain(edit self, _sampler: Sampler, message: Str) { io.print_error(message) }
  fn is_complaining(self) -> Bool { false }
  fn wipe_typing(edit self, _sampler: Sampler) {}

  // After `fg`, a terminal has the shell's lines under the frame.
  fn refresh(edit self, sampler: Sampler) {
    if take_disturbances(@signals).has(:cont) and Terminal.is_terminal(:output) {
      @show(sampler)
      if @choices is some(choices) { @prompt(sampler, choices) }
    }
  }
}
