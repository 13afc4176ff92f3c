// Commands, from a pipe and typed during play.
import sim
import server/scenarios { CommandResult }
import /test/viewer { captioned, complaint, film, prompt, rows_of }
import ./tool {
  at_terminal, frame_lines, last_caption, last_frame, piped_frames, run, small, while_playing,
}

with scenarios

fn frames_for(input: Str) -> Int { run(small, input: input).stdout.count("Iceberg Sampler") }

test "commands step, skip and quit" {
  set_time_limit(120s)
  expect frames_for("q\n") == 1
  expect frames_for("0\n3\n 2 \r\nQuit\n") == 6
  expect frames_for("end\n") == 2
  expect run(small, input: "5\ne").stdout.ends_with(last_frame())
  expect run(small, input: "18446744073709551615\nq\n").stdout.ends_with(last_frame())
}

test "r plays until one more seam has been sewn" {
  set_time_limit(120s)
  frame = run(small, input: "r\nr\nq\n").stdout.lines().last_items(frame_lines).join("\n")
  expect frame.contains("mint") and not frame.contains("violet")
  expect frame.contains("OOOOOO")
}

test "a line that isn't a command is reported, and changes nothing" {
  set_time_limit(120s)
  expect run(small, input: concat(["melt\n-1\n", [0xff], "\nq\n"])) == CommandResult {
    stdout: run(small, input: "q\n").stdout,
    stderr: "That isn't one of the commands.\n".repeat(3),
  }
}

test "a terminal waits for Enter, plays for about two minutes, and keeps the last frame" {
  set_time_limit(120s)
  last = last_frame()
  at_terminal("--seed 1", 80, 24, (edit user) => {
    user.watch(1h)
    expect user.process.exit_code() is none and user.window().last() == prompt
    user.type_line("")
    user.watch(80s)
    expect user.process.exit_code() is none
    user.watch(80s)
    expect user.process.exit_code() == 0 and user.window() == rows_of(last)
  })
}

test "q during play quits, and leaves the frame that was showing" {
  set_time_limit(120s)
  while_playing((edit user) => {
    showing = user.window()
    user.type_line("q")
    expect user.process.exit_code() == 0
    expect user.window() == showing
  })
}

test "q is heard at the highest speed" {
  set_time_limit(120s)
  sim.set_max_delay(0ms)  // Otherwise every simulated read takes longer than a frame.
  at_terminal("{small} --speed 1000", 80, 30, (edit user) => {
    user.type_line("")
    user.watch(100ms)
    user.type_line("q")
    user.watch(100ms)
    expect user.process.exit_code() == 0 and user.window().last() != last_caption
  })
}

test "Enter during play pauses, and a number plays on from there" {
  set_time_limit(120s)
  all = piped_frames("15\nq\n")
  while_playing((edit user) => {
    user.type_line("")
    user.watch(5s)
    expect user.window() == captioned(all[12], prompt)
    user.type_line("3")
    user.watch(5s)
    expect user.seen.last_items(4) == all[13..] + [captioned(all[15], prompt)]
    expect film(user.seen) == film(all)
  })
}

test "a mistyped line during play is reported, and play goes on to the last frame" {
  set_time_limit(240s)
  all = piped_frames("")
  while_playing((edit user) => {
    user.type_line("mend")
    user.watch(500ms)
    expect user.window() == captioned(all[18], complaint)
    user.watch(1s)
    expect user.window() == all[30]
    user.watch(5m)
    expect user.process.exit_code() == 0
    expect user.window() == all.last()
    expect film(user.seen) == film(all)
  })
}
