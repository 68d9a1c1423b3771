const central = Pair { left_arm: 500, right_arm: 500 }

// Folded, 10 mm strips lie side by side, so each pair takes just over 10 mm.
expect central.trouble_at(100) == :lock and central.is_free_at(101)

// Bars of 100 mm that cross at 30° reach 100 × cos 15°, which is 96.59 mm.
expect central.is_free_at(965) and central.trouble_at(966) == :flip

test "an offset moves the pivot, but no further than the limit" {
  chain = Chain(1000, [0, 50, -9999])
  expect chain.pairs.map(pair => pair.left_arm) == [500, 550, 290]
  expect chain.pairs.map(pair => pair.right_arm) == [500, 450, 710]
}

test "the whole-number tests agree with trigonometry" (bar: BarLength, offset: i8, share: u8) {
  pair = offset_pair(bar, Int(offset) * 4)
  reach = bar * Int(share) / 255
  (left, right) = (F64(pair.left_arm), F64(pair.right_arm))
  rung_squared = F64(bar * bar - reach * reach)
  cosine = (left * left + right * right - rung_squared) / (2.0 * left * right)
  angle = cosine.clamp(-1.0, 1.0).acos()
  clearance = min(left, right) * angle.sin()

  match pair.trouble_at(reach) {
    some(:flip) => expect angle.to_degrees() < 30.01
    some(:lock) => expect clearance < 100.001
    none => expect angle.to_degrees() > 30.0 and clearance > 99.999
  }
}
