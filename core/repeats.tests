test "a result is only worth keeping once its key has come up again" {
  var repeats = Repeats<Int, Text>.new()
  expect not repeats.comes_again(1) and not repeats.comes_again(2)
  expect repeats.get(1) is none and repeats.comes_again(1)
  repeats.keep(1, "soup")
  expect repeats.get(1) == "soup" and repeats.get(2) is none
}
