import ./testing/model { model_group }
import ./testing/shows { theater_show }

test "microphones share a number just when scenes link them" (seed: Int) {
  var drawn = theater_show(seed)
  for edit scene in drawn.scenes { scene.live.truncate(3) }
  numbers = numbers(drawn)
  for mic, number in numbers {
    expect drawn.mic_ids().filter(other => numbers[other] == number) == model_group(drawn, mic)
  }
}
