// Which frame a picture is of, and when one is left on the disk.
import io
import server/scenarios { read_file, run_command, start_command, write_file }
import /src/keepsake
import /test/pictures { wrong_picture }
import /test/viewer { Viewer }
import ./tool { at_terminal, files, frame_lines, saved, small, with_tool }

with scenarios

test "with a picture, a run prints the same, and saves the frame that it ended on" {
  set_time_limit(240s)
  (options, input) = each(("--last", ""), ("--rest 2", ""), ("", "20\nq\n"), ("", "e\n"))
  with_tool(() => {
    result = run_command("{small} {options} --color", input: input)
    expect run_command("{small} {options} --color --picture berg.png", input: input) == result
    frame = result.stdout.lines().last_items(frame_lines)
    expect wrong_picture(21, frame, saved("berg.png")) == none
    expect files() == ["berg.png"]
  })
}

test "after q while waiting for room, the picture is of the frame that last showed" {
  set_time_limit(120s)
  at_terminal("{small} --picture berg.png", 80, 30, (edit user) => {
    user.type_line("20")
    user.watch(5s)

    // It's measured after the line and after the signal. So it only seems to have shrunk once the
    // player has skipped to the end.
    for _ in 0..2 { Terminal.size.answer_next(:ok(80, 30)) }
    user.process.type_text("e\r")
    user.resize(50, 24)
    user.watch(1s)
    user.type_line("q")
    expect user.process.wait_for_exit(1s) == 0
    _ = run_command("{small} --picture piped.png", input: "20\nq\n")
    expect saved("berg.png") == saved("piped.png")
  })
}

test "a picture that can't be made is reported before the first frame" {
  with_tool(() => {
    write_file("taken.png", "mine")
    for name in ["taken.png", "missing/berg.png", "taken.png/berg.png"] {
      result = run_command("{small} --picture {name}")
      expect result.exit_code == 1 and result.stdout == "" and result.stderr.contains(name)
    }

    expect files() == ["taken.png"] and read_file("taken.png") == "mine"
  })
}

test "no picture is left by a refusal, by Ctrl-C or by a reader that goes away" {
  set_time_limit(120s)
  with_tool(() => {
    expect run_command("--rest 7 --picture berg.png").exit_code == 2
    expect start_command("--size 22 --picture berg.png", has_terminal: true).wait_for_exit(1s) == 2

    var user = Viewer("{small} --picture berg.png", 80, 30)
    user.type_line("")
    user.watch(1s)
    expect files().is_empty()
    user.process.signal(:int)
    expect user.process.wait_for_exit(1s) == 130

    unread = start_command("{small} --last --picture berg.png")
    unread.close_output()
    expect unread.wait_for_exit(1m) == 141
    expect files().is_empty()
  })
}

// Saves its argument as a picture would be, since a sampler takes too long to plan for each run.
fn save_argument() -> u8 {
  keepsake.check("berg.png") catch e { return io.report(1, "{e}") }
  keepsake.save("berg.png", "{Env.args()[0]}") catch e { return io.report(1, "{e}") }
  0
}

test "of two runs that save under one name at once, one is saved and one is told" {
  scenarios.run(save_argument, autostart: false, () => {
    scenarios.check_concurrent("first", each("first", "second"))
  })
}

test "whenever Ctrl-C comes, a run ends with 0 and the whole picture, or leaves nothing" {
  delay = 500us * each(0..40)
  scenarios.run(save_argument, autostart: false, () => {
    process = start_command("whole")
    _ = process.wait_for_exit(delay)
    process.signal(:int)
    code = process.wait_for_exit(1m)
    expect (code, files().map(name => read_file(name))) is (some(0), [some("whole")])
      | (some(130), [])
  })
}
