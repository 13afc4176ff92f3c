// The threads that the water has freed. Each drifts to a place of its own in the waves, and stays
// there, so the sea is stitched out of what the berg has lost.
import math { pi }
import ./hoop { Hoop }
import ./ice { Spot, nearest }

// A column and a row of the frame.
pub type Cell = (Int, Int)

const drift_frames = 40

pub type Thread {
  pub readonly seam: Int?,  // The seam that it was part of, or none for plain ice.
  start: Cell,
  pub readonly berth: Cell,
  age: Int = 0,
}

pub fn Thread.has_joined(self) -> Bool { @age >= drift_frames }

// A thread moves away from the berg first, and then rises, swaying as it goes.
pub fn Thread.cell(self) -> Cell {
  claim if @has_joined() { result == @berth }

  if @has_joined() { return @berth }
  done = F64(@age) / F64(drift_frames)
  across = F64(@berth.0 - @start.0) * done * (2.0 - done) + (4.0 * pi * done).sin()
  down = F64(@berth.1 - @start.1) * done
  (@start.0 + nearest(across), @start.1 + nearest(down))
}

pub type Sea {
  pub readonly hoop: Hoop,
  pub readonly last_berg: List<Spot>,  // The squares where the berg will end up.
  free_berths: Set<Cell>,
  pub readonly threads: List<Thread> = [],
}
  // Each thread has a place of its own, where it will be seen in the last frame.
  claim every at, thread in @threads {
    every earlier in 0..at { @threads[earlier].berth != thread.berth }
  }

  claim every thread in @threads {
    is_in_view(@hoop, @last_berg, thread.berth) and not @free_berths.has(thread.berth)
  }

  claim every berth in @free_berths { is_in_view(@hoop, @last_berg, berth) }

// Whether a cell is on the cloth, and isn't either half of one of the berg's squares.
fn is_in_view(hoop: Hoop, berg: [Spot], cell: Cell) -> Bool {
  (column, row) = cell
  hoop.is_cloth(column, row) and not berg.any(square => {
    (left, level) = hoop.cell_of(square)
    level == row and left <= column <= left + 1
  })
}

// The waves are lines of running stitch on every other row, with two threads to each stitch. They
// keep off the squares where the berg will end up, so that every thread shows in the last frame.
pub fn Sea.new(hoop: Hoop, last_berg: [Spot]) -> Sea {
  claim result.hoop == hoop and result.last_berg == last_berg and result.threads.is_empty()

  var free_berths = Set<Cell>()
  for row in hoop.first_sea_row() + 2..=hoop.size by 2 {
    for column in 0..2 * hoop.size {
      berth = (column, row)
      if (column + row) % 3 != 0 and is_in_view(hoop, last_berg, berth) { free_berths.add(berth) }
    }
  }

  Sea { hoop, last_berg, free_berths }
}

// How many more threads the waves can take.
pub fn Sea.room(self) -> Size { @free_berths.size }

// Frees the thread from a square. `berg` is the squares that the berg still covers.
pub fn Sea.release(edit self, square: Spot, seam: Int?, berg: [Spot]) {
  proved require @room() > 0
  claim @threads.size == (old @threads).size + 1
  claim @threads[..@threads.size - 1] == old @threads and @threads[@threads.size - 1].seam == seam
  claim @room() == (old self).room() - 1

  start = @hoop.cell_of(square)
  hidden = Set.of(berg.flat_map(stitch => {
    (column, row) = @hoop.cell_of(stitch)
    List.filled_by(6, offset => (column + offset - 2, row))
  }))

  // The waves fill from the surface down, and from the hoop in toward the berg.
  berth = @free_berths.keys().min_by(((column, row)) => {
    is_across = (column < @hoop.size) != (start.0 < @hoop.size)
    (
      hidden.has((column, row)),
      4 * row - (column - @hoop.size).abs() + if is_across { 40 } else { 0 },
    )
  }) else never

  @free_berths.swap_remove(berth)
  @threads.push(Thread { seam, start, berth })
}

// The frames for which the threads have yet to drift, added up.
pub spec fn drift_left(sea: Sea) -> Int {
  claim result >= 0

  sea.threads.sum(thread => max(drift_frames - thread.age, 0))
}

// Lets one frame pass.
pub fn Sea.drift(edit self) {
  claim @threads.size == (old @threads).size

  // A thread keeps its color and its place, and gets nearer to that until it's there.
  claim every at, thread in old @threads {
    @threads[at] == Thread { ..thread, age: thread.age + Int(not thread.has_joined()) }
  }

  claim drift_left(self) <= drift_left(old self) - Int(not (old self).is_calm())

  for edit thread in @threads {
    if not thread.has_joined() { thread.age += 1 }
  }
}

pub fn Sea.is_calm(self) -> Bool { @threads.all(thread => thread.has_joined()) }
