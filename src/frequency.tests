test "a frequency is in MHz unless it says otherwise" {
  expect read("863.1") == 863_100_000
  expect read("863.1 MHz") == 863_100_000
  expect read("863100khz") == 863_100_000
  expect read("173.8125") == 173_812_500
}

test "a step or a distance needs its unit" {
  expect read_with_unit("12.5 kHz") == 12_500
  expect read_with_unit("0.025MHz") == 25_000
  expect read_with_unit("25") is none
}

test "nothing is rounded, negative or beyond radio" {
  expect read(each("", "MHz", "-1", "863.0000001", "3000000.000001", "1e99", "863 100")) is none
}

test "writes what a receiver shows" {
  expect in_mhz(606_000_000) == "606.000"
  expect in_mhz(173_812_500) == "173.8125"
  expect in_khz(12_500) == "12.5"
  expect in_khz(100_000) == "100"
  expect in_khz(0) == "0"
}

test "what's written reads back the same" (hertz: Hz) {
  expect read(in_mhz(hertz)) == hertz
  expect read_with_unit("{in_khz(hertz)} kHz") == hertz
}
