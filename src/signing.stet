// Finds a name its place on the cloth, clear of the berg and the waves.
import ./sampler { Sampler, last_rest }
import ./sea { Sea }
import ./signature { Name, Signature }

pub type NoRoom {}

// Plays a copy of the sampler through, to find the place for a name in its last frame.
pub fn sign(edit sampler: Sampler, name: Name) {
  var last = copy sampler
  last.skip_to_rest(last_rest)
  signature = place_in(last, name) else fail NoRoom {}
  sampler.sign(signature)
}

fn place_in(last: Sampler, name: Name) -> Signature? {
  proved require last.is_finished()

  // The whole name is on the cloth, and it hides no freed thread and neither half of any stitch.
  claim if result is some(signed) {
    signed.name == name
      and every at in 0..name.size { last.hoop.is_cloth(signed.column + at, signed.row) }
  }

  claim if result is some(signed) {
    every thread in last.sea.threads { not is_under(signed, thread.cell().0, thread.cell().1) }
  }

  claim if result is some(signed) {
    every square in last.berg.squares() {
      (column, row) = last.hoop.cell_of(square)
      not is_under(signed, column, row) and not is_under(signed, column + 1, row)
    }
  }

  place(name, last.sea)
}

spec fn is_under(signature: Signature, column: Int, row: Int) -> Bool {
  row == signature.row and 0 <= column - signature.column < signature.name.size
}

// Centers a name in the hoop's third row from the bottom, or else in the nearest row that has room.
// Returns none if no row has.
fn place(name: Name, sea: Sea) -> Signature? {
  // It has as many columns on its right as on its left, or one more.
  claim if result is some(signed) {
    signed.name == name and 0 <= 2 * sea.hoop.size - 2 * signed.column - name.size <= 1
  }

  // Its row is free, and no free row is nearer to the usual one.
  spec left = sea.hoop.size - name.size.ceil_div(2)
  claim if result is some(signed) { is_free(sea, left, left + name.size, signed.row) }
  claim every row in 1..=sea.hoop.size {
    if is_free(sea, left, left + name.size, row) {
      result is some(signed)
        and (signed.row - (sea.hoop.size - 2)).abs() <= (row - (sea.hoop.size - 2)).abs()
    }
  }

  size = sea.hoop.size
  column = (2 * size - name.size) / 2
  var rows = List<Int>()
  for row in 1..size + 1 {
    invariant every free in rows { is_free(sea, left, left + name.size, free) }
    invariant every above in 1..row {
      if is_free(sea, left, left + name.size, above) { rows.has(above) }
    }

    if has_room(sea, Signature { name, column, row }) { rows.push(row) }
  }

  Signature { name, column, row: try rows.min_by(row => (row - (size - 2)).abs()) }
}

// Whether a row is cloth from `left` up to `right`, with no thread there, and no stitch there or
// in the column at either end.
spec fn is_free(sea: Sea, left: Int, right: Int, row: Int) -> Bool {
  (every column in left..right { sea.hoop.is_cloth(column, row) })
    and (every thread in sea.threads {
      thread.berth.1 != row or not left <= thread.berth.0 < right
    })
    and every square in sea.last_berg {
      (column, level) = sea.hoop.cell_of(square)
      level != row or column + 1 < left - 1 or column > right
    }
}

// The berg has to be clear of each end too, since a seam's symbols could be read as letters.
fn has_room(sea: Sea, signature: Signature) -> Bool {
  claim result
    == is_free(sea, signature.column, signature.column + signature.name.size, signature.row)

  (left, right, row) = (signature.column, signature.column + signature.name.size, signature.row)
  for column in left..right {
    if not sea.hoop.is_cloth(column, row) { return false }
  }

  not sea.threads.any(thread => signature.covers(thread.berth))
    and not sea.last_berg.any(square => {
      (column, level) = sea.hoop.cell_of(square)
      level == row and left - 2 <= column <= right
    })
}
