// Where a player's frames go. A terminal gets each one over the last, from in_place.stet, and
// anything else gets them one after another, from in_turn.stet.
import sockets { SignalQueue }
import unix { SignalKind }
import ./sampler { Sampler }

pub trait Screen {
  // Shows the sampler's frame, if there's room for it.
  show(edit self, sampler: Sampler)

  // Whether there was room for it.
  has_room(self, sampler: Sampler) -> Bool

  // The number of the frame that last showed, or of the first if none has.
  frame_shown(self) -> Int

  // Asks for a command, if anyone is there to type one.
  prompt(edit self, sampler: Sampler, choices: Str)
  drop_prompt(edit self)

  complain(edit self, sampler: Sampler, message: Str)

  // Whether a complaint needs more time to be read.
  is_complaining(self) -> Bool

  // Tidies up after a line that the terminal has echoed.
  wipe_typing(edit self, sampler: Sampler)

  // Shows the frame again if it needs that, as it may after a disturbance.
  refresh(edit self, sampler: Sampler)
}

// The signals for a resize, and for the end of a stop by Ctrl-Z.
pub const disturbances: List<SignalKind> = [:winch, :cont]

// Those that have come since the last call.
pub fn take_disturbances(signals: SignalQueue) -> List<SignalKind> {
  var heard = List<SignalKind>()
  while signals.next(wait: 0s) is some(signal) { heard.push(signal) }
  heard
}
