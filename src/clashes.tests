// Returns the clashes between microphones on these frequencies in kHz, when all of them are live.
fn found(khz: [Int]) -> List<Combination> {
  settings: List<Hz> = khz.map(each => Hz.of(each * 1000) else panic("it's in range"))
  among(List.filled_by(khz.size, mic => mic), settings, Distances.usual())
}

fn mixes(khz: [Int]) -> List<Mix> { found(khz).map(clash => clash.mix) }

test "evenly spaced microphones hit each other with twice one minus another" {
  expect found([606_000, 607_000, 608_000]) == [
    Combination { mix: :twice_minus_one, a: 1, b: 2, c: 2, victim: 0 },
    Combination { mix: :twice_minus_one, a: 1, b: 0, c: 0, victim: 2 },
  ]
}

test "exactly the required distance is far enough" {
  expect mixes([606_000, 606_350]).is_empty()
  expect mixes([606_000, 606_349]) == [:direct]
  expect mixes([606_000, 607_000, 608_100]).is_empty()
  expect mixes([606_000, 607_000, 608_099]) == [:twice_minus_one, :twice_minus_one]
}

test "two pairs with the same spacing hit all four microphones" {
  expect mixes([606_000, 607_000, 611_000, 612_000]) == List.filled(4, Mix.two_minus_one)
}

test "finds a fifth-order ghost" {
  expect found([606_000, 607_000, 609_000])
    == [Combination { mix: :fifth_order, a: 1, b: 0, c: 0, victim: 2 }]
}

test "VHF and UHF microphones mix too" {
  expect mixes([203_000, 609_000]) == [:triple]
  expect mixes([250_000, 500_000]) == [:double]
  expect mixes([213_000, 650_000, 863_000]) == [:difference, :difference]

  // 2 × 200 - 610 is negative, and the ghost is at 210.
  expect found([200_000, 610_000, 210_000])
    == [Combination { mix: :twice_minus_one, a: 0, b: 1, c: 1, victim: 2 }]
}

test "a microphone that's off isn't blamed" {
  settings: List<Hz> = [606_000_000, 607_000_000, 608_000_000]
  expect among(each([0, 1], [1, 2], [2, 0]), settings, Distances.usual()).is_empty()
}

test "a distance of 0 turns a check off" {
  var distances = Distances.usual()
  distances.set(:direct, 0)
  expect among([0, 1], [606_000_000, 606_000_000], distances).is_empty()
}
