// Plays a sampler as the viewer asks, by one command on each line of standard input.
import colors { ColorSupport }
import io
import sockets
import tasks
import ./in_place { InPlace }
import ./in_turn { InTurn }
import ./sampler { Sampler, last_rest }
import ./screen { Screen }

const choices = "Enter: play  r: roll  N: N frames  e: end  q: quit"

// No wait is longer than this, so that the screen is kept up to date.
const longest_wait = 100ms

// What the player is doing, which the latest command decides.
type Goal = ask | play | roll(old_seams: Int) | frames(start: Int, count: u64) | end | quit

fn pause_at(sampler: Sampler) -> Goal { :frames(sampler.frame, 0) }

// Whether it's time for the prompt.
fn Goal.is_reached(self, sampler: Sampler) -> Bool {
  match self {
    :ask => true
    :roll(old_seams) => sampler.berg.seams.size > old_seams and sampler.mood() != :resting
    :frames(start, count) => u64(sampler.frame - start) >= count
    :play | :end | :quit => false
  }
}

// The goal that a line puts in this one's place, or none if the line isn't a command.
fn Goal.after_line(self, line: [u8], sampler: Sampler) -> Goal? {
  match (try line.utf8()).trim().lower_ascii() {
    "" if not @is_reached(sampler) => pause_at(sampler)
    "" | "p" | "play" => :play
    "r" | "roll" => :roll(sampler.berg.seams.size)
    "e" | "end" => :end
    "q" | "quit" => :quit
    word => :frames(sampler.frame, try word.to_u64())
  }
}

// How the frames are to be shown.
pub data Display { palette: ColorSupport, is_in_place: Bool, frame_time: Duration }

type Player<S: Screen> {
  sampler: Sampler,
  screen: S,
  frame_time: Duration,
  input: io.Reader,
  // Whether lines are obeyed as they're typed. Otherwise each waits for its turn at the prompt.
  is_live: Bool,
  goal: Goal,
  // Only waiting uses this up, so that however fast it plays, it listens between any two frames.
  time_to_next_frame: Duration = 0s,
}

// Shows the first frame, and then obeys commands until the last frame or a quit. When the input
// ends, the rest of the sampler plays by itself. Returns the number of the frame that last showed.
pub fn run(take sampler: Sampler, display: Display) -> Int {
  sockets.receive_signals(screen.disturbances, signals => {
    if display.is_in_place {
      run_on(InPlace(display.palette, signals), sampler, display.frame_time)
    } else {
      run_on(InTurn(display.palette, signals), sampler, display.frame_time)
    }
  })
}

fn run_on<S: Screen>(take output: S, take sampler: Sampler, frame_time: Duration) -> Int {
  is_live = Terminal.is_terminal(:input) and Terminal.is_terminal(:output)
  goal = pause_at(sampler)
  var player = Player { sampler, screen: output, frame_time, input: io.stdin(), is_live, goal }
  player.play()
  player.screen.frame_shown()
}

fn Player.play(edit self) {
  @show_frame()
  while @goal != :quit {
    @screen.refresh(@sampler)
    if @goal == :ask or not @screen.has_room(@sampler) {
      @wait(longest_wait)
      @time_to_next_frame = @frame_time
    } else if @sampler.is_finished() {
      // A line that came in along with the last frame mustn't be left for the shell.
      if not (@is_live and @listen(10ms)) { return }
    } else if @goal.is_reached(@sampler) {
      @goal = :ask
      @screen.prompt(@sampler, choices)
    } else if @goal == :end {
      @sampler.skip_to_rest(last_rest)
      @show_frame()
    } else if @time_to_next_frame > 0s {
      start = Clock.monotonic()
      @wait(min(@time_to_next_frame, longest_wait))
      @time_to_next_frame -= Clock.monotonic() - start
    } else {
      @sampler.advance()
      @show_frame()
    }
  }
}

fn Player.show_frame(edit self) {
  @screen.show(@sampler)
  @time_to_next_frame = @frame_time
}

// Lets some time pass, or less if a line can be read and one comes.
fn Player.wait(edit self, time: Duration) {
  if @is_live or (@goal == :ask and not @screen.is_complaining()) {
    _ = @listen(time)
  } else {
    _ = tasks.sleep(time)
  }
}

// Obeys a line if one comes in time, and says whether one did.
fn Player.listen(edit self, time: Duration) -> Bool {
  heard = next_line(edit @input, time)
  match heard {
    :line(line) => @obey(line)
    :end_of_input => if @goal != :end { @pursue(:play) }
    :nothing => {}
  }

  heard is :line(_)
}

fn Player.obey(edit self, line: [u8]) {
  goal = @goal.after_line(line, @sampler)
  @pursue(goal else @goal)
  if @is_live { @screen.wipe_typing(@sampler) }
  if goal is none {
    @screen.complain(@sampler, "That isn't one of the commands.")
    if @goal == :ask { @screen.prompt(@sampler, choices) }
  }
}

fn Player.pursue(edit self, goal: Goal) {
  @goal = goal
  if goal is not (:ask | :quit) { @screen.drop_prompt() }
}

type Heard = line(List<u8>) | end_of_input | nothing

fn next_line(edit input: io.Reader, time: Duration) -> Heard {
  tasks.limit_waits(time, () => {
    line = input.read_line() catch e {
      if tasks.is_canceled() { return Heard.nothing }
      fail e
    }

    if line is some(bytes) { return Heard.line(bytes) }

    // More can be typed after Ctrl-D. The sleep stops a terminal that has ended for good from being
    // read in a busy loop.
    if Terminal.is_terminal(:input) {
      input = io.stdin()
      _ = tasks.sleep(time)
    }

    Heard.end_of_input
  })
}
