fn sixteen_homes() -> Shape {
  Shape { address_bits: 4, remainder_bits: 4, min_remainder_bits: 3 }
}

test "a doubling moves the remainder's top bit into the home" {
  shape = sixteen_homes()
  fingerprint = shape.fingerprint_of(0x6bff_ffff_ffff_ffff)
  expect fingerprint == 0b0110_1011
  expect shape.home(fingerprint) == 0b0110 and shape.remainder(fingerprint) == 0b1011

  larger = shape.doubled() else panic("there's a bit to spare")
  expect larger.home(fingerprint) == 0b0110_1 and larger.remainder(fingerprint) == 0b011
  expect larger.doubled() is none
}

test "the smallest shape is chosen, if it leaves enough bits" {
  expect smallest_for(7, 8, 3) == sixteen_homes()
  expect smallest_for(12, 8, 3) == sixteen_homes()
  expect smallest_for(13, 8, 3) == sixteen_homes().doubled()
  expect smallest_for(25, 8, 3) is none
  expect smallest_for(1, 8, 7) is none
  expect smallest_for(Int.max_value(), 56, 1) is none
}

test "a rebuild gets the smallest shape with room, or else the largest" {
  expect best_for(0, 8, 3)?.homes() == 4 and best_for(3, 8, 3)?.homes() == 4
  expect best_for(12, 8, 3) == sixteen_homes()
  for names in [13, 24, 25, 1 << 56] { expect best_for(names, 8, 3) == sixteen_homes().doubled() }
  expect best_for(0, 8, 6)?.homes() == 4
  expect best_for(0, 8, each(7, 8, 54)) is none
}

test "the error rate is the share of all fingerprints that are stored" {
  expect sixteen_homes().error_rate(0) == 0.0
  expect sixteen_homes().error_rate(8) == 0.03125
}
