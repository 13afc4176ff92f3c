// Printing one rest, as a frame or as a chart.
import server/scenarios { CommandResult, run_command }
import /test/charts { wrong_chart }
import /test/frames
import /test/viewer { rows_of }
import ./tool { at_terminal, frame_lines, run, small }

with scenarios

test "a rest is the last frame that's captioned so for its seam, and rest 6 is the last of all" {
  set_time_limit(240s)
  all = run(small).stdout.lines().chunks(frame_lines).map(lines => lines.join("\n") + "\n")
  for at, thread in ["poppy", "gold", "mint", "violet", "flame"] {
    first = all.find_where(frame => frame.contains(thread)) else never
    length = all[first..].find_where(frame => not frame.contains("It rests")) else never
    expect run("{small} --rest {at + 1}", input: "q\n")
      == CommandResult { stdout: all[first + length - 1] }
  }

  expect run("{small} --rest 6").stdout == all.last()
}

test "a rest doesn't wait for room or for a command" {
  set_time_limit(120s)
  at_terminal("{small} --rest 2", 50, 10, (edit user) => {
    expect user.process.exit_code() == 0
    expect user.window().last() == "It rests, and the sea sews a seam."
  })
}

test "there are only six rests, and --last can't be given with one" {
  for wrong in ["0", "7", "-1", "two", "1.5", "3 --last", "6 --last"] {
    result = run("--seed 7 --size 26 --rest {wrong}")
    expect result.exit_code == 2 and result.stdout == "" and result.stderr.contains("--rest")
  }
}

test "a chart has the stitches of the frame that it's printed in place of" {
  set_time_limit(240s)
  choice = each("--rest 4", "--last")
  frame = frames.read_all(21, run("{small} {choice}").stdout)[0]
  expect wrong_chart(frame, run("{small} {choice} --chart").stdout) == none
}

test "a chart on a terminal is plain, and doesn't wait for room or for a command" {
  set_time_limit(120s)
  at_terminal("{small} --chart --color", 20, 5, (edit user) => {
    expect user.process.exit_code() == 0
    expect rows_of(user.process.terminal_output())
      == rows_of(run_command("{small} --rest 6 --chart").stdout)
  })
}
