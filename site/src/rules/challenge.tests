// Links that have been sent have to go on working, so this spells one out. The number is
// (((500 * 1001 + 460) * 100 + 50) * 360 + 180) * 2.
expect Challenge.from_code("865e3a608-teal")
  == Challenge { secret: [Placement { x: 0, y: 400, size: 50 }], coloring: :teal }

expect Challenge.from_code(each("", "teal", "-teal", "zz-teal", "ffffffffffffffffff-teal")) is none
expect Challenge.from_code("865e3a608-".repeat(8) + "teal") is not none
expect Challenge.from_code("865e3a608-".repeat(9) + "teal") is none

test "any arrangement comes back from its code, and none from a part of it" (sent: Challenge) {
  code = sent.code()
  expect Challenge.from_code(code) == (if sent.secret.is_empty() { none } else { some(sent) })
  for size in 0..code.size { expect Challenge.from_code(code.first_bytes(size)) is none }
}
