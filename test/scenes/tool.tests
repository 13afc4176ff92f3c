// Runs the real main on a simulated machine, for the tests in this folder. Each of with_tool, run
// and at_terminal starts a new machine, so none can be called inside another.
//
// Planning a sampler takes seconds in a test's build. So a test that plans one has to set a time
// limit, which Stet only allows in the test's own block.
import server/scenarios { CommandResult, main_host, read_file_bytes, run_command }
import /src/main
import /test/viewer { Viewer }

pub const small = "--seed 1 --size 21"
pub const frame_lines = 23
pub const last_caption = "Every way it has ever floated. Yours to keep."

// For a scene that uses the machine's files, or starts its own commands.
pub fn with_tool(scene: fn()) { scenarios.run(main.main, autostart: false, scene) }

// One run, whose input and output are pipes.
pub fn run(arguments: Str, input: [u8] = []) -> CommandResult {
  var result = CommandResult {}
  with_tool(() => { result = run_command(arguments, input: input) })
  result
}

// One run, with someone watching it.
pub fn at_terminal(arguments: Str, columns: Int, rows: Int, scene: fn(edit Viewer)) {
  with_tool(() => {
    var user = Viewer(arguments, columns, rows)
    scene(edit user)
  })
}

pub fn last_frame() -> Text { run("{small} --last").stdout }

pub fn saved(name: Str) -> List<u8> { read_file_bytes(name) else panic("no picture was saved") }

pub fn files() -> List<Text> { main_host().edit_disk(disk => disk.files.keys()) }
