// Viewers do things at random, and what they see is compared with a plain model of the rules.
import random
import sim
import unix
import server/scenarios
import /test/viewer { Rows, Viewer, captioned, complaint, film, prompt, rows_of, wrapped }
import ./hoop { Hoop }
import ./text_frame

// The frames are slow, so that a viewer can act, and see what comes of it, between two of them.
const frame_time = 2s

// A viewer comes in at the first frame, just before a seam is sewn, or near the end.
fn find_openings() -> List<Sampler> {
  var sampler = Sampler(Hoop { size: 21 }, 1)
  var all: List<Sampler> = [sampler]
  while not sampler.is_finished() {
    sampler.advance()
    all.push(sampler)
  }

  sewing = all.find_where(frame => frame.berg.seams.size == 2) else never
  [all[0], all[sewing - 3], all[all.size - 12]]
}

table Line | text: Str {
  enter    | ""
  play     | "p"
  roll     | "r"
  zero     | "0"
  three    | "3"
  end      | "e"
  quit     | "q"
  mistake  | "mend"
  ramble   | "a line that is too long for the window, and so wraps around and scrolls it twice"
}

type WindowSize = (Int, Int)

// The first only just fits, so that each line that's typed scrolls it.
const roomy: List<WindowSize> = [(54, 24), (80, 30)]
const cramped: List<WindowSize> = [(53, 24), (54, 23), (20, 8), (45, 1)]

// Several sizes come one after another, too quickly for the program to see any but the last.
type Action = type_line(Line) | watch(frames: Int) | resize(List<WindowSize>) | suspend

fn any_action(edit rng: random.Rng) -> Action {
  match rng.below(13) {
    0 | 1 => :watch(rng.choice([1, 4, 70]) else never)
    2 | 3 => :resize([rng.choice(cramped) else never])
    4 => :resize([rng.choice(roomy) else never])
    5 => :resize([rng.choice(cramped) else never, roomy[0]])
    6 => :suspend
    else => :type_line(rng.choice(Line.all) else never)
  }
}

type Model {
  sampler: Sampler,
  // The frame at which the prompt comes back.
  stop: Int,
  size: WindowSize = roomy[0],
  is_skipping: Bool = false,
  has_quit: Bool = false,
  // Every frame that should have been drawn so far.
  frames: List<Rows> = [],
}

fn Model.has_room(self) -> Bool { roomy.has(@size) }
fn Model.is_playing(self) -> Bool { @has_room() and not @has_exited() and @sampler.frame < @stop }
fn Model.has_exited(self) -> Bool { @has_quit or @sampler.is_finished() }

fn Model.window(self, is_complaining: Bool = false) -> Rows {
  if not @has_room() {
    (columns, rows) = @size
    var text = wrapped("Enlarge the window to 54 columns and 24 rows.", columns)
    if is_complaining { text += wrapped(complaint, columns) }
    return text.last_items(rows)
  }

  caption = if is_complaining {
    complaint
  } else if @sampler.frame == @stop and not @sampler.is_finished() {
    prompt
  } else {
    text_frame.caption(@sampler.mood())
  }

  rows_of("{text_frame.lines(@sampler, :plain).join("\n")}\n{caption}")
}

fn end_of_next_roll(take sampler: Sampler) -> Int {
  while sampler.mood() == :resting { sampler.advance() }
  while sampler.mood() is not (:resting | :finished) { sampler.advance() }
  while sampler.mood() == :resting { sampler.advance() }
  sampler.frame
}

fn Model.hear(edit self, line: Line) {
  now = @sampler.frame
  if line is not (:mistake | :ramble) { @is_skipping = line == :end }
  match line {
    :enter => @stop = if @stop == now { Int.max_value() } else { now }
    :play | :end => @stop = Int.max_value()
    :roll => @stop = end_of_next_roll(@sampler)
    :zero => @stop = now
    :three => @stop = now + 3
    :quit => @has_quit = true
    :mistake | :ramble => {}
  }
}

fn Model.skip_if_asked(edit self) {
  if @is_skipping and @has_room() {
    @sampler.skip_to_rest(6)
    @frames.push(@window())
  }
}

fn Model.play(edit self, frames: Int) {
  for _ in 0..frames {
    if not @is_playing() { return }
    @sampler.advance()
    @frames.push(@window())
  }
}

// Each action comes halfway between two frames.
fn act(edit user: Viewer, edit model: Model, action: Action) {
  was_playing = model.is_playing()
  match action {
    :type_line(line) => {
      user.type_line(line.text)
      model.hear(line)
    }
    :resize(sizes) => for size in sizes {
      user.resize(size.0, size.1)
      model.size = size
    }
    :suspend => {
      user.suspend(["some work"])
      user.resume()
    }
    :watch(_) => {}
  }

  model.skip_if_asked()
  user.watch(500ms)
  expect user.window() == model.window(is_complaining: action is :type_line(:mistake | :ramble))
  frames = if action is :watch(count) { count } else { 1 }
  user.watch(frame_time * frames - 500ms + if was_playing { 0s } else { frame_time / 2 })
  model.play(frames)
  expect user.window() == model.window()
  expect user.process.exit_code() == if model.has_exited() { some(0) } else { none }
}

fn play_slowly(take sampler: Sampler, is_in_place: Bool) -> u8 {
  _ = run(sampler, Display { palette: :plain, is_in_place, frame_time }) catch _ { return 1 }
  0
}

fn with_player(sampler: Sampler, is_in_place: Bool, scene: fn()) {
  sim.set_max_delay(0ms)  // These tests count frames by the clock.
  scenarios.run(() => play_slowly(sampler, is_in_place), autostart: false, scene)
}

fn check_viewing(sampler: Sampler, actions: [Action]) {
  with_player(sampler, is_in_place: true, () => {
    var user = Viewer("", 54, 24), model = Model { sampler, stop: sampler.frame }
    model.frames.push(model.window())
    for action in actions {
      if not model.has_exited() { act(edit user, edit model, action) }
    }

    expect film(user.seen) == film(model.frames)
  })
}

// It draws its own cases, since a sampler takes too long to plan again for each one.
test "whatever a viewer does, they see the right frames and nothing else" with scenarios {
  set_time_limit(240s)
  var rng = random.new(1)
  for sampler in find_openings() {
    for _ in 0..30 {
      check_viewing(sampler, List.filled_by(20, _ => any_action(edit rng)))
    }
  }
}

// Any size at all, though most have room.
fn any_size(edit rng: random.Rng) -> WindowSize {
  if rng.chance(0.6) { return (54 + rng.below(70), 24 + rng.below(50)) }
  (1 + rng.below(100), 1 + rng.below(40))
}

// Does one thing to the terminal, at any moment, and lets the program draw or not.
fn disturb(edit user: Viewer, edit rng: random.Rng) {
  (columns, rows) = any_size(edit rng)
  match rng.below(4) {
    0 => user.resize(columns, rows)
    1 => user.resize_untold(columns, rows)
    2 => {
      user.suspend(List.filled_by(rng.below(30), at => "work {at} ".repeat(rng.below(20)) + "done"))
      if rng.chance(0.5) { user.resize(columns, rows) }
      user.resume()
    }
    else => user.type_line((rng.choice([Line.enter, :play, :three, :ramble]) else never).text)
  }

  user.watch(rng.choice([0s, 1ms, 200ms, 3s]) else never)
}

test "whatever is done to the terminal, it keeps its other lines, and the frame comes back whole"
    with scenarios {
  set_time_limit(240s)
  var rng = random.new(1)
  sampler = Sampler(Hoop { size: 21 }, 1)
  for _ in 0..100 {
    with_player(sampler, is_in_place: true, () => {
      var user = Viewer("", 54 + rng.below(40), 24 + rng.below(20))
      for _ in 0..12 {
        disturb(edit user, edit rng)
        expect user.lost_line() == none
      }

      user.resize(130, 80)
      user.watch(1s)
      expect user.window().size == 23 and user.window()[0].ends_with("No. 1, size 21")
      user.type_line("q")
      expect user.process.wait_for_exit(1s) == 0 and user.lost_line() == none
    })
  }
}

// Runs a scene on the last 12 frames of a sampler, and gives it those frames.
fn near_the_end(is_in_place: Bool, scene: fn([Rows])) {
  sampler = find_openings()[2]
  var model = Model { sampler, stop: Int.max_value() }
  model.frames.push(model.window())
  model.play(11)
  with_player(sampler, is_in_place, () => scene(model.frames))
}

test "the end of the input never pauses or hurries the play" with scenarios {
  set_time_limit(120s)
  near_the_end(is_in_place: true, all => {
    for line in ["", "0", "3"] {
      var user = Viewer("", 54, 24)
      user.type_line(line)
      user.process.close_input()
      user.watch(21s)
      expect user.window() == all[10]
      user.watch(2s)
      expect user.process.exit_code() == 0 and film(user.seen) == film(all)
    }
  })
}

test "typing at the last moment doesn't spoil the last frame" with scenarios {
  set_time_limit(120s)
  near_the_end(is_in_place: true, all => {
    for moment in [21_900ms, 22s] {
      var user = Viewer("", 54, 24)
      user.type_line("")
      user.watch(moment)
      user.type_line("mend")
      user.watch(500ms)
      expect user.process.exit_code() == 0 and user.window() == all[11]
    }
  })
}

test "half a line holds up no frames, and is obeyed once it's whole" with scenarios {
  set_time_limit(120s)
  near_the_end(is_in_place: true, all => {
    var user = Viewer("", 54, 24)
    user.process.type_text("\rqu")
    user.watch(5s)
    user.type_line("it")
    expect user.process.exit_code() == 0 and user.window() == all[2]
  })
}

test "piped commands are taken in turn, even on a terminal" with scenarios {
  set_time_limit(120s)
  near_the_end(is_in_place: true, all => {
    var user = Viewer("", 54, 24, piped_input: "mend\n\nq\n")
    user.watch(900ms)
    expect user.window().last() == complaint
    user.watch(1m)
    expect user.process.exit_code() == 0 and user.seen.last_items(11) == all[1..]
  })
}

test "a terminal that can't be drawn on hears q during play, and a pipe takes it in turn"
    with scenarios {
  set_time_limit(120s)
  near_the_end(is_in_place: false, all => {
    for has_piped_output in [false, true] {
      process = scenarios.start_command("", has_piped_output: has_piped_output, has_terminal: true)
      process.type_text("\r")
      expect process.wait_for_exit(5s) is none
      process.type_text("q\r")
      expect process.wait_for_exit(1m) == 0
      expect rows_of(process.stdout()).last_items(23) == all[if has_piped_output { 11 } else { 2 }]
    }
  })
}

test "a frame that was being made at Ctrl-Z isn't drawn over what came after" with scenarios {
  set_time_limit(120s)
  near_the_end(is_in_place: true, all => {
    var user = Viewer("", 54, 24)
    user.type_line("")
    user.watch(1950ms)
    user.suspend(["some work"])
    user.watch(1s)

    // The player's own look at the signals finds none, as if it had come before the stop.
    Signals.received.answer_next(:quiet)
    user.resume()
    user.watch(1s)
    expect user.window() == all[1] and user.lost_line() == none
  })
}

test "after fg, a terminal that can't be drawn on gets the frame and the prompt again, and a pipe doesn't"
    with scenarios {
  set_time_limit(120s)
  near_the_end(is_in_place: false, all => {
    for has_piped_output in [false, true] {
      process = scenarios.start_command("", has_piped_output: has_piped_output, has_terminal: true)
      for signal in [unix.SignalKind.winch, :stop, :cont] {
        expect process.wait_for_exit(1s) is none
        process.signal(signal)
      }

      expect process.wait_for_exit(1s) is none
      if has_piped_output {
        expect rows_of(process.stdout()) == all[0]
      } else {
        expect rows_of(process.terminal_output()) == all[0] + [prompt] + all[0] + [prompt]
      }
    }
  })
}

test "piped commands wait for room too, and lose no frame" with scenarios {
  set_time_limit(120s)
  near_the_end(is_in_place: true, all => {
    var user = Viewer("", 54, 24, piped_input: "3\nq\n")
    user.watch(3s)
    user.resize(54, 23)
    user.watch(1m)
    expect user.window() == ["Enlarge the window to 54 columns and 24 rows."]
    user.resize(54, 24)
    user.watch(1m)
    expect user.process.exit_code() == 0
    expect user.seen.last_items(4) == all[1..=3] + [captioned(all[3], prompt)]
  })
}

// As it is if it shrinks while the melt is being planned.
test "the first frame waits for a window that's already too small" with scenarios {
  set_time_limit(120s)
  near_the_end(is_in_place: true, all => {
    var user = Viewer("", 1, 1)
    user.type_line("")
    user.watch(1m)
    expect user.seen.is_empty()
    user.resize(54, 24)
    user.watch(1m)
    expect user.process.exit_code() == 0 and user.seen == all
  })
}
