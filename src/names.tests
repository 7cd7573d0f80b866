fn names_in(lines: [u8]) -> List<Text> {
  var found = List<Text>()
  each_group(lines, 2, group => for name in group { found.push(name.utf8_lossy()) })
  found
}

test names_in {
  ""                   => []
  "\n"                 => [""]
  "a"                  => ["a"]
  "a\n\n B \n"         => ["a", "", " B "]
  "\u{feff}a\r\nb\r\n" => ["a", "b"]
}

test "operands become lines" { expect names_in(as_lines(["a", "", "é"])) == ["a", "", "é"] }
