// The threads that the water has freed. Each drifts to a place of its own in the waves, and stays
// there, so the sea is stitched out of what the berg has lost.
import math { pi }
import ./hoop { Hoop }
import ./ice { Spot, nearest }
import ./pose { surface_row }

// A column and a row of the frame.
pub type Cell = (Int, Int)

const drift_frames = 40

pub type Thread {
  pub readonly seam: Int?,  // The seam that it was part of, or none for plain ice.
  start: Cell,
  berth: Cell,
  age: Int = 0,
}

pub fn Thread.has_joined(self) -> Bool { @age >= drift_frames }

// A thread moves away from the berg first, and then rises, swaying as it goes.
pub fn Thread.cell(self) -> Cell {
  done = F64(@age) / F64(drift_frames)
  across = F64(@berth.0 - @start.0) * done * (2.0 - done) + (4.0 * pi * done).sin()
  down = F64(@berth.1 - @start.1) * done
  (@start.0 + nearest(across), @start.1 + nearest(down))
}

pub type Sea { hoop: Hoop, free_berths: List<Cell>, pub readonly threads: List<Thread> = [] }

// The waves are lines of running stitch on every other row, with two threads to each stitch. They
// keep off the squares where the berg will end up, so that every thread shows in the last frame.
pub fn Sea.new(hoop: Hoop, last_berg: [Spot]) -> Sea {
  (_, surface) = hoop.cell_of(Spot { x: 0, y: surface_row })
  covered = Set.of(last_berg.map(square => hoop.cell_of(square)))
  var free_berths = List<Cell>()
  for row in surface + 2..=hoop.size by 2 {
    for column in 0..2 * hoop.size {
      if covered.has((column, row)) or covered.has((column - 1, row)) { continue }
      if (column + row) % 3 != 0 and hoop.is_cloth(column, row) { free_berths.push((column, row)) }
    }
  }

  Sea { hoop, free_berths }
}

// How many more threads the waves can take.
pub fn Sea.room(self) -> Size { @free_berths.size }

// Frees the thread from a square. `berg` is the squares that the berg still covers.
pub fn Sea.release(edit self, square: Spot, seam: Int?, berg: [Spot]) {
  require @room() > 0
  claim @threads.size == (old @threads).size + 1

  start = @hoop.cell_of(square)
  hidden = Set.of(berg.flat_map(stitch => {
    (column, row) = @hoop.cell_of(stitch)
    List.filled_by(6, offset => (column + offset - 2, row))
  }))

  // The waves fill from the surface down, and from the hoop in toward the berg.
  choice = @free_berths.find_min_by(((column, row)) => {
    is_across = (column < @hoop.size) != (start.0 < @hoop.size)
    (
      hidden.has((column, row)),
      4 * row - (column - @hoop.size).abs() + if is_across { 40 } else { 0 },
    )
  }) else never

  @threads.push(Thread { seam, start, berth: @free_berths.remove(choice) })
}

// Lets one frame pass.
pub fn Sea.drift(edit self) {
  claim @threads.size == (old @threads).size

  for edit thread in @threads {
    if not thread.has_joined() { thread.age += 1 }
  }
}

pub fn Sea.is_calm(self) -> Bool { @threads.all(thread => thread.has_joined()) }
