test "the count is the easy one that stretches the motifs least" {
  expect fitted_repeats(138_000, 11_500) == 12
  expect fitted_repeats(138_000, 10_000) == 12
  expect fitted_repeats(138_000, 9_500) == 16
}

test "a motif that's far too wide or too narrow still gets a whole count" {
  expect fitted_repeats(10_000, 90_000) == 2
  expect fitted_repeats(200_000, 100) == 48
}

expect [0, 8_192, 16_384, 65_535, 65_536].map(angle => phase(Size(angle), 4))
  == [0, 32_768, 0, 65_532, 0]
