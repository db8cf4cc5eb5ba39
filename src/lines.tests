fn split(input: Str) -> List<Text> {
  var splitter = LineSplitter()
  input.bytes.filter_map(byte => splitter.push(byte)).map(line => line.utf8_lossy())
}

test "a line ends with LF or CR LF" { expect split("look\n\nout\r\nqui") == ["look", "", "out"] }

test "the longest line is kept whole" {
  line = "a".repeat(400)
  expect split(line + each("\n", "\r\n")) == [line]
}

test "no part of a longer line passes for a line that fits" {
  lines = split("{"a".repeat(400)}{each("a", "\r\r", "\rout", "a".repeat(5000))}\nout\n")
  expect lines is [long, "out"] and long.size > 400
}
