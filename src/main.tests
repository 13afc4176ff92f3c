// These tests run the real main on a simulated machine.
import sim
import server/scenarios {
  CommandResult, HostProcess, main_host, read_file, read_file_bytes, run_command, start_command,
  write_file,
}
import /test/charts { wrong_chart }
import /test/frames
import /test/pictures { wrong_picture }
import /test/printed
import /test/scenes/tool {
  at_terminal, files, frame_lines, last_caption, last_frame, run, saved, small, with_tool,
}
import /test/viewer { Rows, Viewer, captioned, complaint, film, prompt, rows_of, wrapped }

with scenarios

test "a pipe gets every frame in plain lines, and --last gets the last of them" {
  set_time_limit(120s)
  all = run(small)
  expect all.exit_code == 0 and all.stderr == ""
  expect all.stdout.lines().size == frame_lines * all.stdout.count("Iceberg Sampler")
  expect all.stdout.count("Iceberg Sampler") > 1000
  expect all.stdout.count("No. 1, size 21\n") == all.stdout.count("Iceberg Sampler")
  expect not all.stdout.contains("\u{1b}")
  expect all.stdout.ends_with(last_frame())
  expect last_frame().lines().size == frame_lines
  expect last_frame().ends_with("{last_caption}\n")
}

// The arguments that README.md gives for keeping the last frame of the sampler in a title.
fn keeping(title: Str) -> Text {
  (_, some(name)) = title.cut_text("No. ") else never
  (seed, some(size)) = name.cut_text(", size ") else never
  "--seed {seed} --size {size} --last"
}

test "the title brings back a sampler whose number and size the viewer didn't choose" {
  set_time_limit(120s)
  at_terminal("", 80, 26, (edit user) => {
    user.type_line("e")
    user.watch(1s)
    title = user.seen[0][0]
    expect title.ends_with(", size 23")
    expect rows_of(run_command(keeping(title)).stdout) == user.window()
  })
}

test "the number on a sampler stitches it again, and another number doesn't" {
  set_time_limit(120s)
  first = run("--size 21 --last").stdout
  expect run(keeping(first.lines()[0])).stdout == first
  expect run("--size 21 --last --seed 2").stdout.lines()[1..] != last_frame().lines()[1..]
}

test "--color colors a file" {
  set_time_limit(120s)
  expect run("{small} --last --color").stdout.contains("\u{1b}[")
}

test "a terminal waits for Enter, plays for about two minutes, and keeps the last frame" {
  set_time_limit(120s)
  last = last_frame()
  at_terminal("--seed 1", 80, 24, (edit user) => {
    user.watch(1h)
    expect user.process.exit_code() is none and user.window().last() == prompt
    user.type_line("")
    user.watch(80s)
    expect user.process.exit_code() is none
    user.watch(80s)
    expect user.process.exit_code() == 0 and user.window() == rows_of(last)
  })
}

test "a hoop that can't be drawn is refused" {
  for wrong in ["--size 20", "--size 51", "--speed 0", "--seed -1", "--seed 4294967296"] {
    result = run(wrong)
    expect result.exit_code == 2 and result.stdout == ""
  }

  at_terminal("--size 22", 80, 24, (edit user) => {
    expect user.process.wait_for_exit(1s) == 2
    expect rows_of(user.process.terminal_output())
      == ["iceberg: the hoop needs a terminal of 56 columns and 25 rows, or --last"]
  })
}

fn frames_for(input: Str) -> Int { run(small, input: input).stdout.count("Iceberg Sampler") }

test "commands step, skip and quit" {
  set_time_limit(120s)
  expect frames_for("q\n") == 1
  expect frames_for("0\n3\n 2 \r\nQuit\n") == 6
  expect frames_for("end\n") == 2
  expect run(small, input: "5\ne").stdout.ends_with(last_frame())
  expect run(small, input: "18446744073709551615\nq\n").stdout.ends_with(last_frame())
}

test "r plays until one more seam has been sewn" {
  set_time_limit(120s)
  frame = run(small, input: "r\nr\nq\n").stdout.lines().last_items(frame_lines).join("\n")
  expect frame.contains("mint") and not frame.contains("violet")
  expect frame.contains("OOOOOO")
}

test "a line that isn't a command is reported, and changes nothing" {
  set_time_limit(120s)
  expect run(small, input: concat(["melt\n-1\n", [0xff], "\nq\n"])) == CommandResult {
    stdout: run(small, input: "q\n").stdout,
    stderr: "That isn't one of the commands.\n".repeat(3),
  }
}

fn fault_in(seed: Int, size: Int) -> Text? {
  printed.fault(size, run("--seed {seed} --size {size}").stdout)
}

test "no stitch comes away from the berg as it turns" {
  set_time_limit(240s)
  (seed, size) = each((6, 26), (74, 34))
  expect fault_in(seed, size) == none
}

test "no hole opens in the berg as it turns" {
  set_time_limit(240s)
  expect fault_in(1, 34) == none
}

test "no stitch melts that's open only to the sky" {
  set_time_limit(240s)
  expect fault_in(17, 21) == none
}

// Four of this one's 37 threads once ended up behind the berg.
test "the last frame shows every freed thread, in its seam's color" {
  set_time_limit(240s)
  sampler = "--seed 4005368139 --size 21"
  last = run("{sampler} --last --color").stdout
  expect printed.fault_with_colors(21, run(sampler).stdout, last) == none
}

// This one's rose seam was once sewn over 7 of the violet seam's 11 stitches.
test "most of an old seam still shows when the last one has been sewn" {
  set_time_limit(240s)
  all = frames.read_all(21, run("--seed 118 --size 21").stdout)
  unsewn = all.first_where(frame => frame.seams.size == 6) else never
  sewn = all.last() else never
  for seam in 0..5 { expect 2 * sewn.seams[seam] >= unsewn.seams[seam] }
}

const watched = "--seed 1 --size 26"

// The frames that a pipe gets of that sampler.
fn piped_frames(input: Str) -> List<Rows> {
  rows_of(run(watched, input: input).stdout).chunks(28).map(frame => copy frame)
}

// It has played for just over a second, and frame 12 is showing.
fn while_playing(scene: fn(edit Viewer)) {
  sim.set_max_delay(0ms)  // These tests count frames by the clock.
  at_terminal(watched, 80, 30, (edit user) => {
    user.type_line("")
    user.watch(1040ms)
    scene(edit user)
  })
}

test "q during play quits, and leaves the frame that was showing" {
  set_time_limit(120s)
  while_playing((edit user) => {
    showing = user.window()
    user.type_line("q")
    expect user.process.exit_code() == 0
    expect user.window() == showing
  })
}

test "q is heard at the highest speed" {
  set_time_limit(120s)
  sim.set_max_delay(0ms)  // Otherwise every simulated read takes longer than a frame.
  at_terminal("{small} --speed 1000", 80, 30, (edit user) => {
    user.type_line("")
    user.watch(100ms)
    user.type_line("q")
    user.watch(100ms)
    expect user.process.exit_code() == 0 and user.window().last() != last_caption
  })
}

test "Enter during play pauses, and a number plays on from there" {
  set_time_limit(120s)
  all = piped_frames("15\nq\n")
  while_playing((edit user) => {
    user.type_line("")
    user.watch(5s)
    expect user.window() == captioned(all[12], prompt)
    user.type_line("3")
    user.watch(5s)
    expect user.seen.last_items(4) == all[13..] + [captioned(all[15], prompt)]
    expect film(user.seen) == film(all)
  })
}

test "a mistyped line during play is reported, and play goes on to the last frame" {
  set_time_limit(240s)
  all = piped_frames("")
  while_playing((edit user) => {
    user.type_line("mend")
    user.watch(500ms)
    expect user.window() == captioned(all[18], complaint)
    user.watch(1s)
    expect user.window() == all[30]
    user.watch(5m)
    expect user.process.exit_code() == 0
    expect user.window() == all.last()
    expect film(user.seen) == film(all)
  })
}

const enlarge = "Enlarge the window to 64 columns and 29 rows."

test "a shrunken window gets a message, and play goes on from there once it grows" {
  set_time_limit(120s)
  all = piped_frames("60\nq\n")
  while_playing((edit user) => {
    for (columns, rows) in [(63, 29), (64, 28)] {
      drawn = user.seen.size
      user.resize(columns, rows)
      user.watch(10s)
      expect user.window() == [enlarge] and user.seen.size == drawn
      user.resize(64, 29)
      user.watch(1s)
      expect user.seen[drawn] == user.seen[drawn - 1] and user.seen.size > drawn + 10
    }

    expect user.process.terminal_output().count(enlarge) == 2
    expect film(user.seen) == film(all).first_items(film(user.seen).size)
  })
}

test "in a shrunken window the last frame waits, even after e" {
  set_time_limit(120s)
  while_playing((edit user) => {
    user.resize(50, 24)
    user.type_line("e")
    user.watch(10s)
    expect user.window() == [enlarge] and user.process.exit_code() is none
    user.resize(80, 30)
    user.watch(1s)
    expect user.process.exit_code() == 0
    expect user.window() == rows_of(run_command("{watched} --last").stdout)
  })
}

test "in a shrunken window q quits, and --last doesn't wait" {
  set_time_limit(120s)
  while_playing((edit user) => {
    user.resize(50, 24)
    user.watch(1s)
    user.type_line("q")
    expect user.window() == [enlarge] and user.process.exit_code() == 0

    keeper = Viewer("{watched} --last", 50, 24)
    expect keeper.window().last() == last_caption and keeper.process.exit_code() == 0
  })
}

// Whether the window has a frame of the small sampler from its top row, and nothing else.
fn shows_whole_frame(user: Viewer) -> Bool {
  window = user.window()
  window.size == frame_lines
    and window[0].ends_with("No. 1, size 21")
    and window == user.seen.last()
}

test "a taller window keeps the lines from before the run, at the prompt and during play" {
  set_time_limit(240s)
  is_playing = each(false, true)
  for sizes in [[(80, 60), (80, 24), (80, 60)][..], [(50, 15), (80, 60)][..]] {
    at_terminal("--seed 1", 80, 24, (edit user) => {
      if is_playing { user.type_line("") }
      for (columns, rows) in sizes {
        user.resize(columns, rows)
        user.watch(1s)
        expect shows_whole_frame(user) == (rows >= 24)
      }

      user.type_line("q")
      expect user.process.wait_for_exit(1s) == 0 and user.lost_line() == none
    })
  }
}

test "after Ctrl-Z and fg the frame is whole again, and the lines between them are kept" {
  set_time_limit(240s)

  // Otherwise the stop can come between the last look at the signals and the write that follows.
  sim.set_max_delay(0ms)
  is_playing = each(false, true)
  at_terminal("--seed 1", 80, 24, (edit user) => {
    if is_playing { user.type_line("") }
    user.watch(1s)
    user.suspend(["201", "202", "203", "204", "205"])
    user.resume()
    user.watch(1s)
    expect shows_whole_frame(user) and (user.window().last() == prompt) == not is_playing
    user.type_line("q")
    expect user.process.wait_for_exit(1s) == 0 and user.lost_line() == none
  })
}

test "a rest is the last frame that's captioned so for its seam, and rest 6 is the last of all" {
  set_time_limit(240s)
  all = run(small).stdout.lines().chunks(frame_lines).map(lines => lines.join("\n") + "\n")
  for at, thread in ["poppy", "gold", "mint", "violet", "flame"] {
    first = all.find_where(frame => frame.contains(thread)) else never
    length = all[first..].find_where(frame => not frame.contains("It rests")) else never
    expect run("{small} --rest {at + 1}", input: "q\n")
      == CommandResult { stdout: all[first + length - 1] }
  }

  expect run("{small} --rest 6").stdout == all.last()
}

test "a rest doesn't wait for room or for a command" {
  set_time_limit(120s)
  at_terminal("{small} --rest 2", 50, 10, (edit user) => {
    expect user.process.exit_code() == 0
    expect user.window().last() == "It rests, and the sea sews a seam."
  })
}

test "there are only six rests, and --last can't be given with one" {
  for wrong in ["0", "7", "-1", "two", "1.5", "3 --last", "6 --last"] {
    result = run("--seed 7 --size 26 --rest {wrong}")
    expect result.exit_code == 2 and result.stdout == "" and result.stderr.contains("--rest")
  }
}

test "a chart has the stitches of the frame that it's printed in place of" {
  set_time_limit(240s)
  choice = each("--rest 4", "--last")
  frame = frames.read_all(21, run("{small} {choice}").stdout)[0]
  expect wrong_chart(frame, run("{small} {choice} --chart").stdout) == none
}

test "a chart on a terminal is plain, and doesn't wait for room or for a command" {
  set_time_limit(120s)
  at_terminal("{small} --chart --color", 20, 5, (edit user) => {
    expect user.process.exit_code() == 0
    expect rows_of(user.process.terminal_output())
      == rows_of(run_command("{small} --rest 6 --chart").stdout)
  })
}

test "with a picture, a run prints the same, and saves the frame that it ended on" {
  set_time_limit(240s)
  (options, input) = each(("--last", ""), ("--rest 2", ""), ("", "20\nq\n"), ("", "e\n"))
  with_tool(() => {
    result = run_command("{small} {options} --color", input: input)
    expect run_command("{small} {options} --color --picture berg.png", input: input) == result
    frame = result.stdout.lines().last_items(frame_lines)
    expect wrong_picture(21, frame, saved("berg.png")) == none
    expect files() == ["berg.png"]
  })
}

test "a picture that can't be made is reported before the first frame" {
  with_tool(() => {
    write_file("taken.png", "mine")
    for name in ["taken.png", "missing/berg.png", "taken.png/berg.png"] {
      result = run_command("{small} --picture {name}")
      expect result.exit_code == 1 and result.stdout == "" and result.stderr.contains(name)
    }

    expect files() == ["taken.png"] and read_file("taken.png") == "mine"
  })
}

test "no picture is left by a refusal, by Ctrl-C or by a reader that goes away" {
  set_time_limit(120s)
  with_tool(() => {
    expect run_command("--rest 7 --picture berg.png").exit_code == 2
    expect start_command("--size 22 --picture berg.png", has_terminal: true).wait_for_exit(1s) == 2

    var user = Viewer("{small} --picture berg.png", 80, 30)
    user.type_line("")
    user.watch(1s)
    expect files().is_empty()
    user.process.signal(:int)
    expect user.process.wait_for_exit(1s) == 130

    unread = start_command("{small} --last --picture berg.png")
    unread.close_output()
    expect unread.wait_for_exit(1m) == 141
    expect files().is_empty()
  })
}

// Saves its argument as a picture would be, since a sampler takes too long to plan for each run.
fn save_argument() -> u8 {
  keepsake.check("berg.png") catch e { return io.report(1, "{e}") }
  keepsake.save("berg.png", "{Env.args()[0]}") catch e { return io.report(1, "{e}") }
  0
}

test "of two runs that save under one name at once, one is saved and one is told" {
  scenarios.run(save_argument, autostart: false, () => {
    scenarios.check_concurrent("first", each("first", "second"))
  })
}

test "whenever Ctrl-C comes, a run ends with 0 and the whole picture, or leaves nothing" {
  delay = 500us * each(0..40)
  scenarios.run(save_argument, autostart: false, () => {
    process = start_command("whole")
    _ = process.wait_for_exit(delay)
    process.signal(:int)
    code = process.wait_for_exit(1m)
    expect (code, files().map(name => read_file(name))) is (some(0), [some("whole")])
      | (some(130), [])
  })
}

test "after q while waiting for room, the picture is of the frame that last showed" {
  set_time_limit(120s)
  at_terminal("{small} --picture berg.png", 80, 30, (edit user) => {
    user.type_line("20")
    user.watch(5s)

    // It's measured after the line and after the signal. So it only seems to have shrunk once the
    // player has skipped to the end.
    for _ in 0..2 { Terminal.size.answer_next(:ok(80, 30)) }
    user.process.type_text("e\r")
    user.resize(50, 24)
    user.watch(1s)
    user.type_line("q")
    expect user.process.wait_for_exit(1s) == 0
    _ = run_command("{small} --picture piped.png", input: "20\nq\n")
    expect saved("berg.png") == saved("piped.png")
  })
}

test "a save that fails is reported under the whole frame, and leaves nothing" {
  set_time_limit(240s)
  (rows, is_taken) = each((24, true), (30, false))
  last = last_frame()
  at_terminal("{small} --picture berg.png", 80, rows, (edit user) => {
    if is_taken {
      write_file("berg.png", "mine")
    } else {
      main_host().edit_disk(disk => { disk.free_bytes = 1000 })
    }

    user.type_line("e")
    user.watch(1s)
    reason = if is_taken { "it already exists" } else { "the disk is full" }
    expect user.process.exit_code() == 1
    expect user.window() == rows_of("{last}iceberg: \"berg.png\": {reason} (No. 1, size 21)")
    expect files().map(name => read_file(name)) == if is_taken { [some("mine")] } else { [] }
  })
}

test "a report that's too long for one row still gives the sampler's number and size" {
  set_time_limit(120s)
  with_tool(() => {
    name = "Pictures/presents/iceberg-sampler-for-ann-and-bo-2027.png"
    write_file("Pictures/presents/other.png", "mine")
    var user = Viewer("--seed 1 --picture {name}", 80, 24)
    user.watch(1s)
    write_file(name, "mine")
    user.type_line("e")
    user.watch(1s)
    expect user.process.exit_code() == 1
    expect user.window().last_items(2).join("")
      == "iceberg: \"{name}\": it already exists (No. 1, size 21)"
  })
}

test "a path that isn't long is quoted just as in any other report" (path: Text) {
  failure = io.Error { path: path.first_bytes(200), reason: :exists }
  expect "{quoted_in_full(failure.path)}: {failure.reason}" == "{failure}"
}

// A file's name of some length, in as many folders as that needs.
fn name_of_length(length: Int) -> Text {
  "{"f".repeat(99)}/".repeat((length - 1) / 100) + "n".repeat((length - 1) % 100 + 1)
}

// Has a run find its picture's name taken at the end, and returns the report that it owes.
fn spoil_save(process: HostProcess, name: Str) -> Text {
  expect process.wait_for_exit(1s) is none
  write_file(name, "mine")
  "iceberg: \"{name}\": it already exists (No. 2, size 21)"
}

// With a name of 7 bytes, the report just fills a row of 54 columns.
test "a failed save is reported in full, and hides no frame unless it wraps" {
  set_time_limit(240s)
  (length, columns, rows) =
    each((7, 54, 24), (8, 54, 24), (7, 54, 25), (8, 54, 25), (300, 80, 30), (1500, 80, 24))
  with_tool(() => {
    name = name_of_length(length)
    write_file("{name}-other", "mine")
    var user = Viewer("--seed 2 --size 21 --picture {name}", columns, rows)
    report = spoil_save(user.process, name)
    user.watch(1s)
    user.type_line("e")
    user.watch(1s)
    expect user.process.exit_code() == 1 and user.lost_line() == none
    report_rows = wrapped(report, columns)
    expect user.window().last_items(report_rows.size) == report_rows
    if report.size <= columns {
      expect user.window() == (user.seen.last() else never) + [report]
    }
  })
}

test "a failed save is reported in full to a file or a pipe" {
  set_time_limit(120s)
  name = name_of_length(each(5, 1500))
  with_tool(() => {
    write_file("{name}-other", "mine")
    process = start_command("--seed 2 --size 21 --picture {name}")
    report = spoil_save(process, name)
    process.type_text("q\n")
    expect process.wait_for_exit(1m) == 1 and process.stderr() == "{report}\n"
  })
}

// This sampler has a thread in the third row from the bottom, so a long name goes in the one above.
const long_name = "--name \"-Mary-Jo & Ida, X.\""

fn signed_last_frame() -> Text {
  var lines = last_frame().lines().map(line => "{line}")
  expect lines[19].char_list()[12..30].any(mark => mark is '~' | '─')
  lines[18] = lines[18].replace("▄{" ".repeat(26)}▄", "▄    -MARY-JO & IDA, X.    ▄")
  lines.join("\n") + "\n"
}

test "a name is all that signing adds, and only to the last frame" {
  set_time_limit(240s)
  earlier = run(small).stdout.strip_suffix(last_frame()) else never
  expect run("{small} {long_name}") == CommandResult { stdout: earlier + signed_last_frame() }
}

test "a terminal keeps the name in its last frame" {
  set_time_limit(120s)
  signed = signed_last_frame()
  at_terminal("{small} {long_name}", 54, 24, (edit user) => {
    user.type_line("e")
    user.watch(1s)
    expect user.process.exit_code() == 0 and user.window() == rows_of(signed)
  })
}

test "a picture has the name only if its frame has" {
  set_time_limit(240s)
  with_tool(() => {
    last = run_command("{small} {long_name} --color --picture last.png", input: "e\n").stdout
    expect last.contains("-MARY-JO & IDA, X.")
    expect wrong_picture(21, last.lines().last_items(frame_lines), saved("last.png")) == none

    _ = run_command("{small} {long_name} --rest 5 --picture signed.png")
    _ = run_command("{small} --rest 5 --picture unsigned.png")
    expect saved("signed.png") == saved("unsigned.png")
  })
}
