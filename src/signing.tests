import ./hoop { Hoop }
import ./ice { Spot }

fn of_length(length: Int) -> Name { Name("W".repeat(length)) }

test "on bare cloth, any name is centered in the third row from the bottom of any hoop" {
  size = each(21..=50)
  for length in 1..=18 {
    signature = place(of_length(length), Sea(Hoop { size }, [])) else never
    (left, right) = (signature.column, 2 * size - signature.column - length)
    expect signature.row == size - 2 and right - left == length % 2
  }
}

// The smallest hoop, with a berg that has one square in each of these rows of the frame.
fn sea_around(x: Int, rows: [Int]) -> Sea {
  hoop = Hoop { size: 21 }
  (_, first_dry_row) = hoop.cell_of(Spot { x, y: 0 })
  Sea(hoop, rows.map(row => Spot { x, y: first_dry_row - row }))
}

fn row_for(length: Int, sea: Sea) -> Int? { place(of_length(length), sea)?.row }

test "a name takes the nearest row that's clear of the berg and the wood, or the higher of two" {
  expect row_for(4, sea_around(0, [18])) == 19
  expect row_for(4, sea_around(0, [19])) == 18
  expect row_for(2, sea_around(0, [18, 19])) == 20
  expect row_for(18, sea_around(0, [18, 19])) == 17
  expect row_for(18, sea_around(0, List.filled_by(16, at => 4 + at))) == 3
  expect row_for(18, sea_around(0, List.filled_by(17, at => 3 + at))) == none
}

test "a name keeps a column clear of the berg at each end" {
  expect row_for(4, sea_around(each(-2, 2), [19])) == 19
  expect row_for(5, sea_around(-2, [19])) == 18
  expect row_for(5, sea_around(2, [19])) == 19
  expect row_for(6, sea_around(2, [19])) == 18
}

test "as the waves fill, a name stays in its row until a thread settles under it" {
  length = each(1..=18)
  var sea = sea_around(0, [])
  usual = place(of_length(length), sea) else never
  while sea.room() > 0 {
    sea.release(Spot { x: sea.room() % 3 - 1, y: -9 }, none, [])
    is_taken = sea.threads.any(thread => {
      thread.berth.1 == 19 and 0 <= thread.berth.0 - usual.column < length
    })

    expect row_for(length, sea) == if is_taken { 18 } else { 19 }
  }
}
