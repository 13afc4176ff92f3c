// Plays a sampler as the viewer asks, by one command on each line of standard input.
import io
import ./sampler { Sampler }
import ./screen { Screen }

type Command = play | roll | frames(u64) | end | quit

const choices = "Enter: play  r: roll  N: N frames  e: end  q: quit"

fn parse(line: [u8]) -> Command? {
  match (try line.utf8()).trim().lower_ascii() {
    "" | "p" | "play" => :play
    "r" | "roll" => :roll
    "e" | "end" => :end
    "q" | "quit" => :quit
    word => :frames(try word.to_u64())
  }
}

// Shows the first frame, and then obeys commands until the last frame or a quit. When the input
// ends, the rest of the sampler plays by itself.
pub fn run(edit sampler: Sampler, screen: Screen) {
  var input = io.stdin()
  screen.show(sampler)
  while not sampler.is_finished() {
    screen.prompt(sampler, choices)
    line = input.read_line() else []
    command = parse(line) else {
      screen.complain(sampler, "That isn't one of the commands.")
      continue
    }

    match command {
      :play => play_until(edit sampler, screen, _ => false)
      :roll => {
        seams = sampler.berg.seams.size
        play_until(
          edit sampler,
          screen,
          now => now.berg.seams.size > seams and now.mood() != :resting,
        )
      }
      :frames(count) => {
        start = sampler.frame
        play_until(edit sampler, screen, now => u64(now.frame - start) >= count)
      }
      :end => {
        sampler.skip_to_end()
        screen.show(sampler)
      }
      :quit => return
    }
  }
}

fn play_until(edit sampler: Sampler, screen: Screen, should_pause: fn(Sampler) -> Bool) {
  while not sampler.is_finished() and not should_pause(sampler) {
    screen.wait_for_next_frame()
    sampler.advance()
    screen.show(sampler)
  }
}
