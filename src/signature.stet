// The name that a finished sampler is signed with, and its place on the cloth.
import ./sea { Cell }

// A name as it's sewn, one character to a column.
pub type Name = Text where is_sewable(it)

pub const name_rule: LogLine =
  "1 to 18 characters, each a letter from A to Z, a digit, a space or one of . , ' - &"

fn is_sewable(text: Str) -> Bool {
  1 <= text.size <= 18
    and text.bytes.all(byte => byte is 'A'..='Z' | '0'..='9' | ' ' | '.' | ',' | '\'' | '-' | '&')
}

// The name to sew for what was typed, or none if that isn't allowed.
pub fn read_name(typed: Str) -> Name? { Name.of(typed.trim_chars(" ").upper_ascii()) }

// A name, and the cell of its first character.
pub data Signature { name: Name, column: Int, row: Int }

pub fn Signature.covers(self, cell: Cell) -> Bool {
  cell.1 == @row and @column <= cell.0 < @column + @name.size
}
