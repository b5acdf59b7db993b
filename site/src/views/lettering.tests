test "a short line is centred at its natural width" {
  line = set_line("i", Measure { top: 10.0, height: 100.0, width: 1000.0, sag: 0.0 })
  expect line
    == [PlacedLetter { letter: 'I', transform: "matrix(1.100 0.000 0.000 1.000 -24.200 10.000)" }]
}

test "a long line is squeezed into its measure" {
  line = set_line(alphabet, Measure { top: 0.0, height: 100.0, width: 1000.0, sag: 30.0 })
  expect line[0].transform.ends_with(" -500.000 30.000)")
}
