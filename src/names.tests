fn names_in(lines: [u8]) -> List<Text> {
  var found = List<Text>()
  each_group(lines, 2, group => for name in group { found.push(name.utf8_lossy()) })
  found
}

test names_in {
  ""                   => []
  "\n"                 => [""]
  "a"                  => ["a"]
  "a\n\n B \n"         => ["a", "", " B "]
  "\u{feff}a\r\nb\r\n" => ["a", "b"]
}

test "each line counts as one name" (text: List<u8>) {
  lines = text + ['\n']
  expect count(lines) == names_in(lines).size and count("") == 0
}

test "operands become lines" { expect names_in(as_lines(["a", "", "é"])) == ["a", "", "é"] }
