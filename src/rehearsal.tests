import ./shapes { drawn }

fn opens_with(rows: [Str]) -> Bool {
  var berg = Berg(drawn(rows))
  berg.settle()
  Rehearsal(Hoop { size: 30 }, berg) is not none
}

const row = "#############"

fn block(height: Size) -> List<Str> { List.filled(height, row) }

test "a berg has to be solid, and rest with 85% to 95% under" {
  expect opens_with(block(7))
  expect not opens_with(block(6))
  expect not opens_with(block(3) + ["######.######"] + block(3))
}

test keeps_lengths {
  [3, 26], [3, 15]  => true
  [3, 26], [3, 14]  => false
  [3, 26], [10, 26] => true
  [3, 26], [11, 26] => false
}
