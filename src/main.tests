// The options, and the title that gives them back. The other tests that run main are in
// test/scenes, by subject.
import server/scenarios { run_command }
import /test/scenes/tool { at_terminal, frame_lines, last_caption, last_frame, run, small }
import /test/viewer { rows_of }

with scenarios

test "a pipe gets every frame in plain lines, and --last gets the last of them" {
  set_time_limit(120s)
  all = run(small)
  expect all.exit_code == 0 and all.stderr == ""
  expect all.stdout.lines().size == frame_lines * all.stdout.count("Iceberg Sampler")
  expect all.stdout.count("Iceberg Sampler") > 1000
  expect all.stdout.count("No. 1, size 21\n") == all.stdout.count("Iceberg Sampler")
  expect not all.stdout.contains("\u{1b}")
  expect all.stdout.ends_with(last_frame())
  expect last_frame().lines().size == frame_lines
  expect last_frame().ends_with("{last_caption}\n")
}

test "--color colors a file" {
  set_time_limit(120s)
  expect run("{small} --last --color").stdout.contains("\u{1b}[")
}

test "a hoop that can't be drawn is refused" {
  for wrong in ["--size 20", "--size 51", "--speed 0", "--seed -1", "--seed 4294967296"] {
    result = run(wrong)
    expect result.exit_code == 2 and result.stdout == ""
  }

  at_terminal("--size 22", 80, 24, (edit user) => {
    expect user.process.wait_for_exit(1s) == 2
    expect rows_of(user.process.terminal_output())
      == ["iceberg: the hoop needs a terminal of 56 columns and 25 rows, or --last"]
  })
}

// The arguments that README.md gives for keeping the last frame of the sampler in a title.
fn keeping(title: Str) -> Text {
  (_, some(name)) = title.cut_text("No. ") else never
  (seed, some(size)) = name.cut_text(", size ") else never
  "--seed {seed} --size {size} --last"
}

test "the title brings back a sampler whose number and size the viewer didn't choose" {
  set_time_limit(120s)
  at_terminal("", 80, 26, (edit user) => {
    user.type_line("e")
    user.watch(1s)
    title = user.seen[0][0]
    expect title.ends_with(", size 23")
    expect rows_of(run_command(keeping(title)).stdout) == user.window()
  })
}

test "the number on a sampler stitches it again, and another number doesn't" {
  set_time_limit(120s)
  first = run("--size 21 --last").stdout
  expect run(keeping(first.lines()[0])).stdout == first
  expect run("--size 21 --last --seed 2").stdout.lines()[1..] != last_frame().lines()[1..]
}
