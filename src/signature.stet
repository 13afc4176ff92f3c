// The name that a finished sampler is signed with, and its place on the cloth.
import ./sampler { Sampler }
import ./sea { Cell, Sea }

// A name as it's sewn, one character to a column.
pub type Name = Text where is_sewable(it)

pub const name_rule: LogLine =
  "1 to 18 characters, each a letter from A to Z, a digit, a space or one of . , ' - &"

fn is_sewable(text: Str) -> Bool {
  1 <= text.size <= 18
    and text.bytes.all(byte => byte is 'A'..='Z' | '0'..='9' | ' ' | '.' | ',' | '\'' | '-' | '&')
}

// The name to sew for what was typed, or none if that isn't allowed.
pub fn read_name(typed: Str) -> Name? { Name.of(typed.trim_chars(" ").upper_ascii()) }

// A name, and the cell of its first character.
pub data Signature { name: Name, column: Int, row: Int }

pub fn Signature.covers(self, cell: Cell) -> Bool {
  cell.1 == @row and @column <= cell.0 < @column + @name.size
}

// Plays a sampler through, to find the place for a name in its last frame.
pub fn plan(take sampler: Sampler, name: Name) -> Signature? {
  sampler.skip_to_end()
  place(name, sampler.sea)
}

// Centers a name in the hoop's third row from the bottom, or else in the nearest row that has room.
// Returns none if no row has.
fn place(name: Name, sea: Sea) -> Signature? {
  size = sea.hoop.size
  column = (2 * size - name.size) / 2
  rows = List
    .filled_by(size, above => 1 + above)
    .filter(row => has_room(sea, Signature { name, column, row }))
  Signature { name, column, row: try rows.min_by(row => (row - (size - 2)).abs()) }
}

// The berg has to be clear of each end too, since a seam's symbols could be read as letters.
fn has_room(sea: Sea, signature: Signature) -> Bool {
  (left, right, row) = (signature.column, signature.column + signature.name.size, signature.row)
  for column in left..right {
    if not sea.hoop.is_cloth(column, row) { return false }
  }

  not sea.threads.any(thread => signature.covers(thread.berth))
    and not sea.last_berg.any(square => {
      (column, level) = sea.hoop.cell_of(square)
      level == row and left - 2 <= column <= right
    })
}
