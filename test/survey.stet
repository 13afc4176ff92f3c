// The harness for a script that tries the built program on many samplers.
import cores
import exec

// Each size, as many times as numbers are to be drawn for it. The script's argument, if it has one,
// multiplies those counts.
pub fn sizes(draws: [(Int, Int)]) -> List<Int> {
  times = if Env.args() is [word] { word.to_int() else panic("not a number") } else { 1 }
  draws.flat_map(((size, count)) => List.filled(count * times, size))
}

// What the program prints for one sampler.
pub fn output(size: Int, seed: Int, options: [Text], patience: Duration) -> Text {
  program = Env.get("PROGRAM") else panic("stet test --scripts names the program")
  sampler: List<Text> = ["--seed", "{seed}", "--size", "{size}"]
  exec.output(exec.any_program(program, sampler + options), timeout: patience)
}

// Judges the samplers side by side, prints what's wrong, and returns the script's exit code.
pub fn judge<T, E: Copy>(samplers: [T], fault_in: concurrent fn(T) -> Text? fails E) -> u8 {
  faults = cores.map(samplers, fault_in).filter_map(fault => fault)
  for fault in faults { Console.print(fault) }
  if faults.is_empty() { 0 } else { 1 }
}
