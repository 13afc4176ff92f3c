test "a path that isn't long is quoted just as in any other report" (path: Text) {
  failure = io.Error { path: path.first_bytes(200), reason: :exists }
  expect "{quoted_in_full(failure.path)}: {failure.reason}" == "{failure}"
}

expect quoted_in_full("a\"b\\c\nd") == `"a\x22b\x5cc\x0ad"`
