import ./show_file

test "a show is small by its different channels, however they're listed" {
  mics = List.filled_by(5, id => "mic M{id}: 601 to 610 step 1 MHz").join("\n")
  start = "permit: 600 to 611\nscene S: M0\n{mics}"
  expect is_small(
    show_file.parse("{start}\nmic X: 602 to 700 step 1 MHz, 602, 603 to 605 step 2 MHz")
  )
  expect not is_small(show_file.parse("{start}\nmic X: 602 to 700 step 1 MHz, 601"))
  expect not is_small(show_file.parse("{start}\nmic X: 601 to 700 step 0.001 kHz"))
  expect not is_small(show_file.parse("{start}\nmic X: 601\nmic Y: 602"))
}
