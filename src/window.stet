// A terminal's size, and the room that a hoop needs in it.
import ./hoop { HoopSize, title_rows }
import ./text_frame

// Below the hoop are its caption and the line that the cursor waits on.
const extra_rows = title_rows + 2

// The columns and rows that a terminal needs for a hoop.
pub fn room_needed(size: HoopSize) -> (Int, Int) {
  (2 * size + text_frame.key_columns, size + extra_rows)
}

// The largest hoop that fits on a terminal, if any does.
pub fn largest_hoop(columns: Int, rows: Int) -> HoopSize? {
  claim every size: HoopSize {
    (room_needed(size).0 <= columns and room_needed(size).1 <= rows)
      == (result is some(largest) and size <= largest)
  }

  HoopSize.of(min(min((columns - text_frame.key_columns) / 2, rows - extra_rows), 50))
}

// A terminal's columns and rows.
pub type Window = (Int, Int)

// This is none if output isn't a terminal, or is one that doesn't give its size.
pub fn measure() -> Window? {
  if Terminal.size(:output) is :ok(columns, rows) { some((columns, rows)) } else { none }
}

pub fn is_too_small(window: Window?, size: HoopSize) -> Bool {
  (columns, rows) = room_needed(size)
  window is some((width, height)) and (width < columns or height < rows)
}
