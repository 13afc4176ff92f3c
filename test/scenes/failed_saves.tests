// The report of a save that fails at the end.
import server/scenarios { HostProcess, main_host, read_file, start_command, write_file }
import /test/viewer { Viewer, rows_of, wrapped }
import ./tool { at_terminal, files, last_frame, small, with_tool }

with scenarios

test "a save that fails is reported under the whole frame, and leaves nothing" {
  set_time_limit(240s)
  (rows, is_taken) = each((24, true), (30, false))
  last = last_frame()
  at_terminal("{small} --picture berg.png", 80, rows, (edit user) => {
    if is_taken {
      write_file("berg.png", "mine")
    } else {
      main_host().edit_disk(disk => { disk.free_bytes = 1000 })
    }

    user.type_line("e")
    user.watch(1s)
    reason = if is_taken { "it already exists" } else { "the disk is full" }
    expect user.process.exit_code() == 1
    expect user.window() == rows_of("{last}iceberg: \"berg.png\": {reason} (No. 1, size 21)")
    expect files().map(name => read_file(name)) == if is_taken { [some("mine")] } else { [] }
  })
}

test "a report that's too long for one row still gives the sampler's number and size" {
  set_time_limit(120s)
  with_tool(() => {
    name = "Pictures/presents/iceberg-sampler-for-ann-and-bo-2027.png"
    write_file("Pictures/presents/other.png", "mine")
    var user = Viewer("--seed 1 --picture {name}", 80, 24)
    user.watch(1s)
    write_file(name, "mine")
    user.type_line("e")
    user.watch(1s)
    expect user.process.exit_code() == 1
    expect user.window().last_items(2).join("")
      == "iceberg: \"{name}\": it already exists (No. 1, size 21)"
  })
}

// A file's name of some length, in as many folders as that needs.
fn name_of_length(length: Int) -> Text {
  "{"f".repeat(99)}/".repeat((length - 1) / 100) + "n".repeat((length - 1) % 100 + 1)
}

// Has a run find its picture's name taken at the end, and returns the report that it owes.
fn spoil_save(process: HostProcess, name: Str) -> Text {
  expect process.wait_for_exit(1s) is none
  write_file(name, "mine")
  "iceberg: \"{name}\": it already exists (No. 2, size 21)"
}

// With a name of 7 bytes, the report just fills a row of 54 columns.
test "a failed save is reported in full, and hides no frame unless it wraps" {
  set_time_limit(240s)
  (length, columns, rows) =
    each((7, 54, 24), (8, 54, 24), (7, 54, 25), (8, 54, 25), (300, 80, 30), (1500, 80, 24))
  with_tool(() => {
    name = name_of_length(length)
    write_file("{name}-other", "mine")
    var user = Viewer("--seed 2 --size 21 --picture {name}", columns, rows)
    report = spoil_save(user.process, name)
    user.watch(1s)
    user.type_line("e")
    user.watch(1s)
    expect user.process.exit_code() == 1 and user.lost_line() == none
    report_rows = wrapped(report, columns)
    expect user.window().last_items(report_rows.size) == report_rows
    if report.size <= columns {
      expect user.window() == (user.seen.last() else never) + [report]
    }
  })
}

test "a failed save is reported in full to a file or a pipe" {
  set_time_limit(120s)
  name = name_of_length(each(5, 1500))
  with_tool(() => {
    write_file("{name}-other", "mine")
    process = start_command("--seed 2 --size 21 --picture {name}")
    report = spoil_save(process, name)
    process.type_text("q\n")
    expect process.wait_for_exit(1m) == 1 and process.stderr() == "{report}\n"
  })
}
