test "a NaN, which only a bug could make, isn't printed as a real answer" {
  expect rounded(0.0 / 0.0) == "NaN" and rounded(F64.infinity()) == "infinite"
}
