// The ways in which live microphones can mix, and how far each has to stay from another microphone.

import ./frequency { Hz }

pub type Weight = Int where -3 <= it <= 3

// Microphones a, b and c make a signal at the weighted sum of their frequencies, or at its opposite
// if that sum is negative. So sums need no rows: a+b lands on v just when v-a lands on b.
pub table Mix     | formula: Str | a: Weight | b: Weight | c: Weight | usual_distance: Hz {
  direct          | "direct"     | 1         | 0         | 0         | 350_000
  twice_minus_one | "2a-b"       | 2         | -1        | 0         | 100_000
  two_minus_one   | "a+b-c"      | 1         | 1         | -1        | 50_000
  fifth_order     | "3a-2b"      | 3         | -2        | 0         | 50_000
  difference      | "a-b"        | 1         | -1        | 0         | 50_000
  double          | "2a"         | 2         | 0         | 0         | 50_000
  triple          | "3a"         | 3         | 0         | 0         | 50_000
}

// The distance that each mix has to keep. Nothing is closer than 0, so that turns a mix's check
// off.
pub data Distances { by_mix: [Hz; 7] }

pub fn Distances.usual() -> Distances {
  var by_mix: [Hz; 7] = [0; 7]
  for mix in Mix.all { by_mix[Int(mix)] = mix.usual_distance }
  Distances { by_mix }
}

pub fn Distances.get(self, mix: Mix) -> Hz { @by_mix[Int(mix)] }

pub fn Distances.set(edit self, mix: Mix, distance: Hz) {
  // Every claim about clashes calls `get`, so this ties them to the distance that was asked for.
  claim every each: Mix {
    @get(each) == if each == mix { distance } else { (old self).get(each) }
  }

  @by_mix[Int(mix)] = distance
}
