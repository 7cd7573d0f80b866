fn plain_text(name: Str) -> Text { plain_form(name).utf8_lossy() }

test plain_text {
  ""                 => ""
  "Flask_SQLAlchemy" => "flask-sqlalchemy"
  "Zope.-_Interface" => "zope-interface"
  "--A._"            => "-a-"
  "._-"              => "-"
  "a_ _b"            => "a- -b"
  "CAFÉ"             => "cafÉ"
  "@Types/Node"      => "@types/node"
}

test "only the capitals, the underscore and the dot change" {
  changed = List.filled_by(256, byte => u8(byte)).filter(byte => plain_form([byte]) != [byte])
  expect changed.utf8_lossy() == ".ABCDEFGHIJKLMNOPQRSTUVWXYZ_"
}
