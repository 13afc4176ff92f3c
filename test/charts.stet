// Reads a chart back, and judges it by the printed frame that it stands for.
import ./frames { Frame, Square }

const symbols = ["X", "/", "@", "#", "O", "%", "$", "&"]
const names = ["white", "blue", "poppy", "gold", "mint", "violet", "flame", "rose"]

fn symbol_at(frame: Frame, square: Square) -> Str {
  match frame.ice.get(square) {
    some(some(seam)) => symbols[2 + seam]
    some(none) => if square.1 < frame.surface { "X" } else { "/" }
    none => if square.1 == frame.surface { "~" } else { "." }
  }
}

// The first thing that's wrong with a chart's grid or its key, if anything is.
pub fn wrong_chart(frame: Frame, chart: Str) -> Text? {
  grid = chart.lines().filter(line => line.contains("|")).map(line => {
    line[2..].words().filter(word => word is not ("|" | "<")).join("")
  })

  columns = frame.ice.keys().map(square => square.0).sorted()
  rows = frame.ice.keys().map(square => square.1).sorted()
  var printed = List<Text>()
  for y in rows[0]..=rows[rows.size - 1] {
    var row = ""
    for x in columns[0]..=columns[columns.size - 1] { row.add(symbol_at(frame, (x, y))) }
    printed.push(row)
  }

  if grid != printed { return "the chart has {grid}, and its frame has {printed}" }
  var counts = List<Text>()
  for at, symbol in symbols {
    count = grid.sum(row => row.count(symbol))
    if count > 0 { counts.push("{symbol} {names[at]} {count}") }
  }

  counts.push("in all {frame.ice.size}")
  (_, key) = chart.cut_text("^\n\n")
  listed = (key else "").lines().map(line => line.words().list().join(" "))
  if listed != counts {
    return "the chart's key has {listed}, and its grid has {counts}"
  }

  none
}
