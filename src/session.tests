test "a band includes its start, but not its end" {
  teens = Band { from: 13, before: 18 }
  expect teens.includes(each(13, 17))
  expect not teens.includes(each(12, 18))
  expect Band { from: 65, before: none }.includes(each(65, 120))
}
