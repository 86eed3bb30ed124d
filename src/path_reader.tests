fn read_lines(lines: [Str]) -> Catalog {
  var reader = PathReader()
  for line in lines { reader.add_line(line) }
  reader.finish() else panic("no test gives an empty list")
}

test "paths become a tree, and a name is only unique in its folder" {
  tree = read_lines(["4 .", "8 ./a", "1 ./a/my notes", "", "2 ./my notes"])
  expect tree.parents == [0, 0, 1, 0] and tree.sizes == [4, 8, 1, 2]
}

test "a folder may be listed late, or never" {
  tree = read_lines(["1 /a/b/c", "5 a/"])
  expect tree.parents == [0, 0, 1, 2] and tree.sizes == [0, 5, 0, 1]
}

test "a line without a size, and a path that's listed twice, are refused" {
  expect read_lines([each("a", "12", "-1 a", " a", "9223372036854775808x a")]) fails :no_size
  expect read_lines(["1 a/b", "2 ./a//b"]) fails :repeated
}

test "the largest size is the largest Int" {
  expect read_lines(["9223372036854775807 a"]).sizes == [0, Int.max_value()]
  expect read_lines(["9223372036854775808 a"]) fails :too_large
}

test "a size of any digits is read as it is, or else refused for being too large" (
  low: u64,
  high: u8,
  zeros: u8,
) {
  size = i128(low) + i128(high / 64) * 100_000_000_000_000_000_000
  line = "0".repeat(zeros % 32) + "{size} a"
  tree = read_lines([line]) catch e {
    expect size > Int.max_value() and e.message.contains("{Int.max_value()}")
    return
  }

  expect i128(tree.sizes[1]) == size
}

test "a space can be anywhere in a path but at its start" {
  expect read_lines([each("1  a", "1  ", "1  /a")]) fails :padded
  expect read_lines(["1 ./ a", "2 a", "3 a ", "4 / a/ "]).parents == [0, 0, 0, 0, 1]
}

test "any bytes are read or refused, without a panic" (lines: List<List<u8>>) {
  var reader = PathReader()
  for line in lines {
    reader.add_line(line) catch _ {}
    reader.add_line(concat(["1 ", line])) catch _ {}
  }
}
