test read_name {
  "  for ida "             => "FOR IDA"
  "Ann & Bo, 2027"         => "ANN & BO, 2027"
  "a"                      => "A"
  "a  b"                   => "A  B"
  "  Mary-Jo O'Neil Jr.  " => "MARY-JO O'NEIL JR."
  "Mary-Ann O'Neil Jr."    => none
  ""                       => none
  "   "                    => none
  "Ida\t"                  => none
  "\nIda"                  => none
  "Ida\u{a0}"              => none
  "Zoë"                    => none
  "O’Neil"                 => none
  "ıſ"                     => none
}

test "a name can have just the ticket's characters" {
  allowed = List
    .filled_by(256, byte => "{Char(u8(byte))}")
    .filter(character => { read_name("a{character}b") is not none })

  expect allowed.join("") == " &',-.0123456789ABCDEFGHIJKLMNOPQRSTUVWXYZabcdefghijklmnopqrstuvwxyz"
}
