// The proof that a single point returns the photo takes this from the math library.
test "zeros add up to zero" {
  for size in 0..=strip { expect squared(List.filled(size, F32(0))) == 0.0 }
  for size in 0..=strip { expect squared(List.filled(size, F32(-0.0))) == 0.0 }
  for size in 0..=2000 { expect math.sum(List.filled(size, 0.0)) == 0.0 }
  expect math.sum(List.filled(1_000_003, 0.0)) == 0.0
}
