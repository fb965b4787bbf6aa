import ./show_file
import ./testing/model { model_is_cramped }
import ./testing/shows { Spacing, small_show, theater_show }

fn has_room(text: Str) -> Bool { is_enough(show_file.parse("permit: 1 to 3000000\n{text}")) }

fn trio(tuning: Str) -> Text { "mic X: {tuning}\nmic Y: {tuning}\nmic Z: {tuning}\n" }

test "three microphones need twice the direct distance, to the hertz" {
  expect has_room("{trio("863.1 to 863.8 step 0.001 kHz")}scene S: X, Y, Z")
  expect not has_room("{trio("863.1 to 863.799999 step 0.001 kHz")}scene S: X, Y, Z")
}

test "only channels count, and not the range that they span" {
  expect not has_room("{trio("863.1 to 863.9 step 300 kHz")}scene S: X, Y, Z")
  expect not has_room("{trio("863, 863.1, 865")}scene S: X, Y, Z")
}

test "three microphones that meet only in pairs need room for two" {
  expect has_room("{trio("863.1, 863.7")}scene 1: X, Y\nscene 2: Y, Z\nscene 3: X, Z")
}

test "there's always room if the direct distance is off" {
  expect has_room("{trio("863.1")}scene S: X, Y, Z\ndistance direct: 0 kHz")
}

test "there's room just when trying every channel finds it" (seed: Int, direct: Spacing) {
  var small = small_show(seed)
  small.distances.set(:direct, direct)
  drawn = each(small, theater_show(seed))
  expect is_enough(drawn) != model_is_cramped(drawn)
}
