// Signing a sampler with --name.
import server/scenarios { CommandResult, run_command }
import /test/pictures { wrong_picture }
import /test/viewer { rows_of }
import ./tool { at_terminal, frame_lines, last_frame, run, saved, small, with_tool }

with scenarios

// This sampler has a thread in the third row from the bottom, so a long name goes in the one above.
const long_name = "--name \"-Mary-Jo & Ida, X.\""

fn signed_last_frame() -> Text {
  var lines = last_frame().lines().map(line => "{line}")
  expect lines[19].char_list()[12..30].any(mark => mark is '~' | '─')
  lines[18] = lines[18].replace("▄{" ".repeat(26)}▄", "▄    -MARY-JO & IDA, X.    ▄")
  lines.join("\n") + "\n"
}

test "a name is all that signing adds, and only to the last frame" {
  set_time_limit(240s)
  earlier = run(small).stdout.strip_suffix(last_frame()) else never
  expect run("{small} {long_name}") == CommandResult { stdout: earlier + signed_last_frame() }
}

test "a terminal keeps the name in its last frame" {
  set_time_limit(120s)
  signed = signed_last_frame()
  at_terminal("{small} {long_name}", 54, 24, (edit user) => {
    user.type_line("e")
    user.watch(1s)
    expect user.process.exit_code() == 0 and user.window() == rows_of(signed)
  })
}

test "a picture has the name only if its frame has" {
  set_time_limit(240s)
  with_tool(() => {
    last = run_command("{small} {long_name} --color --picture last.png", input: "e\n").stdout
    expect last.contains("-MARY-JO & IDA, X.")
    expect wrong_picture(21, last.lines().last_items(frame_lines), saved("last.png")) == none

    _ = run_command("{small} {long_name} --rest 5 --picture signed.png")
    _ = run_command("{small} --rest 5 --picture unsigned.png")
    expect saved("signed.png") == saved("unsigned.png")
  })
}
