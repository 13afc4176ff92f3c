// Runs the real main on a simulated machine, for src/main.tests and this folder. Each of with_tool,
// run and at_terminal starts a new machine, so none can be called inside another.
//
// Planning a sampler takes seconds in a test's build. So a test that plans one has to set a time
// limit, which Stet only allows in the test's own block.
import sim
import server/scenarios { CommandResult, main_host, read_file_bytes, run_command }
import /src/main
import /test/viewer { Rows, Viewer, rows_of }

pub const small = "--seed 1 --size 21"
pub const frame_lines = 23
pub const last_caption = "Every way it has ever floated. Yours to keep."

// For a scene that uses the machine's files, or starts its own commands.
pub fn with_tool(scene: fn()) { scenarios.run(main.main, autostart: false, scene) }

// One run, whose input and output are pipes.
pub fn run(arguments: Str, input: [u8] = []) -> CommandResult {
  var result = CommandResult {}
  with_tool(() => { result = run_command(arguments, input: input) })
  result
}

// One run, with someone watching it.
pub fn at_terminal(arguments: Str, columns: Int, rows: Int, scene: fn(edit Viewer)) {
  with_tool(() => {
    var user = Viewer(arguments, columns, rows)
    scene(edit user)
  })
}

pub fn last_frame() -> Text { run("{small} --last").stdout }

pub const watched = "--seed 1 --size 26"

// The frames that a pipe gets of that sampler.
pub fn piped_frames(input: Str) -> List<Rows> {
  rows_of(run(watched, input: input).stdout).chunks(28).map(frame => copy frame)
}

// It has played for just over a second, and frame 12 is showing.
pub fn while_playing(scene: fn(edit Viewer)) {
  sim.set_max_delay(0ms)  // These tests count frames by the clock.
  at_terminal(watched, 80, 30, (edit user) => {
    user.type_line("")
    user.watch(1040ms)
    scene(edit user)
  })
}

pub fn saved(name: Str) -> List<u8> { read_file_bytes(name) else panic("no picture was saved") }

pub fn files() -> List<Text> { main_host().edit_disk(disk => disk.files.keys()) }
