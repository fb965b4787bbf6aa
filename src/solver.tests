import ./show_file
import ./testing/model { model_free_channels }
import ./testing/shows { random_settings, small_show, small_show_top }

test "two microphones rule out their neighbors, their ghosts and the point between them" {
  trio = show_file.parse("""
    permit: 600 to 620
    mic A: 608
    mic B: 610
    mic X: 600 to 620 step 25 kHz
    scene All: A, B, X
    distance 3a-2b: 0 kHz
    """)

  var solver = Solver(trio)
  found = solver.exclusions(2, [0, 1], [608_000_000, 610_000_000, 0])
  expect found.map(each => (each.span.low, each.span.high)).sorted() == [
    (605_900_001, 606_099_999),  // 2A - B
    (607_650_001, 608_349_999),
    (608_950_001, 609_049_999),  // 2X - A lands on B, and moves twice as fast as X.
    (609_650_001, 610_349_999),
    (611_900_001, 612_099_999),  // 2B - A
  ]
}

test "the free channels are those that trying each one finds" (seed: Int) {
  small = small_show(seed)
  settings = random_settings(small, seed)
  everyone = small.mic_ids()
  var solver = Solver(small)
  for mic in everyone {
    free = solver.free_channels(mic, everyone, settings)
    expected = model_free_channels(small, settings, mic)
    for hertz in 0..=small_show_top { expect free.has(hertz) == expected.has(hertz) }
  }
}
