// The rules for the threads that a printed berg gives up to the waves.
import vectors { Vec3 }
import ./frames { Frame, Rgb, read_colors }
import ./melting { melted }

const plain_thread: Rgb = Vec3 { x: 56.0, y: 116.0, z: 172.0 }

// The waves never hold a thread that hasn't melted, and in the end they show all that have.
pub fn lost_thread(all: [Frame]) -> Text? {
  for number, frame in all {
    freed = all[0].ice.size - frame.ice.size
    if frame.waves > freed or (number == all.size - 1 and frame.waves < freed) {
      return "{frame.waves} threads show in frame {number}, and {freed} stitches have melted"
    }
  }

  none
}

// Given the last frame in full color too, checks that its waves have a thread of each seam's color
// for each stitch that melted from that seam.
pub fn miscolored_thread(size: Int, all: [Frame], last_in_color: Str) -> Text? {
  var freed = List<Int?>()
  for number in 1..all.size {
    if melted(all[number - 1], all[number]) is some(square) {
      freed.push(all[number - 1].ice[square])
    }
  }

  rows = last_in_color.lines()[1..=size].map(line => read_colors(line))

  // The key is to the right of the hoop.
  dyes = rows.filter_map(cells => (try cells.get(2 * size + 2)).1)
  threads = rows.flat_map(cells => cells.filter_map(((mark, color)) => {
    if mark is '~' | '─' { color } else { none }
  }))

  for seam, dye in dyes {
    shown = threads.count(thread => is_dyed(thread, dye))
    wanted = freed.count(each => each == seam)
    if shown != wanted {
      return "{shown} threads of seam {seam + 1} show, and {wanted} melted"
    }
  }

  shown = threads.count(thread => thread == plain_thread)
  wanted = freed.count(each => each is none)
  if shown != wanted { return "{shown} plain threads show, and {wanted} melted" }
  none
}

// The water tints a thread, but it's still over halfway from a plain one to its dye.
fn is_dyed(thread: Rgb, dye: Rgb) -> Bool {
  share = (thread - plain_thread).length() / (dye - plain_thread).length()
  share > 0.5 and (plain_thread.mix(dye, share) - thread).length() < 3.0
}
