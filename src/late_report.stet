// Reports a save that has failed at the end of a run, under the frame that's showing.
import io
import ./hoop { HoopSize }
import ./sampler { Sampler }
import ./window { measure, room_needed }

pub fn print(failure: io.Error, sampler: Sampler) {
  // The report may scroll the title away, so it gives what's needed to try again.
  (_, number) = sampler.title()
  report = "iceberg: {quoted_in_full(failure.path)}: {failure.reason} ({number})"

  // In a window that only just holds the frame, a line break would scroll the title away.
  if has_no_row_to_spare(sampler.hoop.size) {
    _ = Stderr.write(report)
  } else {
    io.print_error(report)
  }
}

fn has_no_row_to_spare(size: HoopSize) -> Bool {
  Terminal.is_terminal(:error) and measure() is some((_, rows)) and rows == room_needed(size).1
}

// Quotes a path as an io.Error does, but without cutting a long one short.
//
// quoted_line stops at 1,000 bytes, so it's given one character at a time. That's safe because it
// escapes each character without regard to its neighbors. It writes a quotation mark in the path as
// \x22, so the only marks that are stripped here are the two that it has added.
fn quoted_in_full(path: Str) -> Text {
  escaped = path.chars.map(character => "{quoted_line("{character}")}".replace("\"", ""))
  "\"{escaped.join("")}\""
}
