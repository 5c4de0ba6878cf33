fn equal_bars(harmonics: [Positive]) -> List<Bar> {
  harmonics.map(harmonic => Bar { harmonic, direct: 1000 })
}

test "a strong fundamental is enough within two octaves, and no further" {
  expect judge(4, equal_bars([1, 4])) == :present
  expect judge(5, equal_bars([1, 5])) == :too_sparse
}

test "three low harmonics imply a fundamental within three octaves, and no further" {
  expect judge(8, equal_bars([6, 7, 8])) == :implied
  expect judge(8, equal_bars([7, 8, 9])) == :too_sparse
  expect judge(9, equal_bars([1, 6, 7, 8, 9])) == :too_far
}

test "even harmonics alone don't point to the fundamental" {
  expect judge(2, equal_bars([2, 4, 6, 8])) == :too_sparse
}

test "a fundamental under an eighth of the tallest bar doesn't count" {
  planet = Bar { harmonic: 2, direct: -1000 }
  expect judge(2, [Bar { harmonic: 1, folded: -125 }, planet]) == :present
  expect judge(2, [Bar { harmonic: 1, direct: 624, folded: -500 }, planet]) == :too_sparse
}

test "a factor only counts if all the strong harmonics share it" {
  expect judge(6, equal_bars([2, 3, 6])) == :implied
  expect judge(6, equal_bars([2, 4, 6, 7])) == :implied
  expect judge(6, equal_bars([2, 4, 6, 9])) == :too_sparse
  expect judge(6, equal_bars([2, 4, 6]) + [Bar { harmonic: 7, direct: 124 }]) == :too_sparse
}

test "a tone with no bars is no note" { expect judge(1, []) == :too_sparse }
