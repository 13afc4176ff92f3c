// A window that shrinks or grows, or goes to the shell for a while.
import sim
import server/scenarios { run_command }
import /test/viewer { Viewer, film, prompt, rows_of }
import ./tool { at_terminal, frame_lines, last_caption, piped_frames, watched, while_playing }

with scenarios

const enlarge = "Enlarge the window to 64 columns and 29 rows."

test "a shrunken window gets a message, and play goes on from there once it grows" {
  set_time_limit(120s)
  all = piped_frames("60\nq\n")
  while_playing((edit user) => {
    for (columns, rows) in [(63, 29), (64, 28)] {
      drawn = user.seen.size
      user.resize(columns, rows)
      user.watch(10s)
      expect user.window() == [enlarge] and user.seen.size == drawn
      user.resize(64, 29)
      user.watch(1s)
      expect user.seen[drawn] == user.seen[drawn - 1] and user.seen.size > drawn + 10
    }

    expect user.process.terminal_output().count(enlarge) == 2
    expect film(user.seen) == film(all).first_items(film(user.seen).size)
  })
}

test "in a shrunken window the last frame waits, even after e" {
  set_time_limit(120s)
  while_playing((edit user) => {
    user.resize(50, 24)
    user.type_line("e")
    user.watch(10s)
    expect user.window() == [enlarge] and user.process.exit_code() is none
    user.resize(80, 30)
    user.watch(1s)
    expect user.process.exit_code() == 0
    expect user.window() == rows_of(run_command("{watched} --last").stdout)
  })
}

test "in a shrunken window q quits, and --last doesn't wait" {
  set_time_limit(120s)
  while_playing((edit user) => {
    user.resize(50, 24)
    user.watch(1s)
    user.type_line("q")
    expect user.window() == [enlarge] and user.process.exit_code() == 0

    keeper = Viewer("{watched} --last", 50, 24)
    expect keeper.window().last() == last_caption and keeper.process.exit_code() == 0
  })
}

// Whether the window has a frame of the small sampler from its top row, and nothing else.
fn shows_whole_frame(user: Viewer) -> Bool {
  window = user.window()
  window.size == frame_lines
    and window[0].ends_with("No. 1, size 21")
    and window == user.seen.last()
}

test "a taller window keeps the lines from before the run, at the prompt and during play" {
  set_time_limit(240s)
  is_playing = each(false, true)
  for sizes in [[(80, 60), (80, 24), (80, 60)][..], [(50, 15), (80, 60)][..]] {
    at_terminal("--seed 1", 80, 24, (edit user) => {
      if is_playing { user.type_line("") }
      for (columns, rows) in sizes {
        user.resize(columns, rows)
        user.watch(1s)
        expect shows_whole_frame(user) == (rows >= 24)
      }

      user.type_line("q")
      expect user.process.wait_for_exit(1s) == 0 and user.lost_line() == none
    })
  }
}

test "after Ctrl-Z and fg the frame is whole again, and the lines between them are kept" {
  set_time_limit(240s)

  // Otherwise the stop can come between the last look at the signals and the write that follows.
  sim.set_max_delay(0ms)
  is_playing = each(false, true)
  at_terminal("--seed 1", 80, 24, (edit user) => {
    if is_playing { user.type_line("") }
    user.watch(1s)
    user.suspend(["201", "202", "203", "204", "205"])
    user.resume()
    user.watch(1s)
    expect shows_whole_frame(user) and (user.window().last() == prompt) == not is_playing
    user.type_line("q")
    expect user.process.wait_for_exit(1s) == 0 and user.lost_line() == none
  })
}
