// Plays samplers of many numbers and sizes with the built program, and reads every frame back.
// An argument makes it play that many times as many.
import cores
import exec
import random
import ./printed

// Each size, and how many numbers are drawn for it. Small hoops are the quickest to plan.
const draws = [(21, 16), (22, 6), (24, 4), (27, 4), (31, 2), (34, 2), (41, 1), (50, 1)]

// This one's fourth seam once went from 26 stitches to 14 as it turned.
const ragged_seam = (50, 1012870687)

// This one's last seam was once sewn over 8 of another's 14 stitches.
const covered_seam = (34, 48)

fn report(size: Int, seed: Int) -> Text? {
  program = Env.get("PROGRAM") else panic("stet test --scripts names the program")
  output = exec.output("{program} --seed {seed} --size {size}", timeout: 120s)
  last = exec.output("{program} --seed {seed} --size {size} --last --color", timeout: 120s)
  "--seed {seed} --size {size}: {try printed.fault_with_colors(size, output, last)}"
}

fn main() -> u8 {
  times = if Env.args() is [word] { word.to_int() else panic("not a number") } else { 1 }
  var rng = random.new(1), samplers: List<(Int, Int)> = [ragged_seam, covered_seam]
  for (size, count) in draws {
    for _ in 0..count * times { samplers.push_unique((size, rng.below(1 << 32))) }
  }

  faults = cores.map(samplers, ((size, seed)) => report(size, seed)).filter_map(fault => fault)
  for fault in faults { Console.print(fault) }
  if faults.is_empty() { 0 } else { 1 }
}
