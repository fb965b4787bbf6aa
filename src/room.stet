// Decides whether any two or three microphones of a scene can keep the direct distance apart. That
// takes no search, so the answer doesn't depend on the effort or on the rest of the show.

import ./channels { Channels }
import ./clashes { is_clean_plan }
import ./frequency { Hz, Span }
import ./show { MicId, Show }

// A microphone's usable channels, with the lowest and the highest of them.
type Reach { mic: MicId, usable: Channels, ends: Span }

spec fn Reach.is_true_of(self, show: Show) -> Bool {
  @mic < show.mics.size and @usable.has(@ends.low) and @usable.has(@ends.high) and every x: Hz {
    @usable.has(x) == show.allows(@mic, x) and (not @usable.has(x) or @ends.has(x))
  }
}

fn Reach.new(show: Show, mic: MicId) -> Reach {
  claim result.mic == mic and result.is_true_of(show)

  usable = show.usable_channels(mic)
  Reach { mic, ends: usable.ends(), usable }
}

// Every microphone has to have a usable channel.
pub fn is_enough(show: Show) -> Bool {
  require show.knows_every_live_mic()
  claim result == show.has_room_in_every_scene()
  claim every plan: List<Hz> { result or not is_clean_plan(show, plan) } by {
    a_clean_plan_needs_room(show, plan)
  }

  reaches = List.filled_by(show.mics.size, mic => Reach(show, mic))
  show.scenes.all(scene => scene.live.all(a => scene.live.all(b => scene.live.all(c => {
    not a <= b <= c or fit(show, reaches[a], reaches[b], reaches[c])
  }))))
}

fn fit(show: Show, a: Reach, b: Reach, c: Reach) -> Bool {
  proved require a.is_true_of(show), b.is_true_of(show), c.is_true_of(show)
  claim result == show.has_room_for(a.mic, b.mic, c.mic)

  fit_in_order(show, a, b, c)
    or fit_in_order(show, a, c, b)
    or fit_in_order(show, b, a, c)
    or fit_in_order(show, b, c, a)
    or fit_in_order(show, c, a, b)
    or fit_in_order(show, c, b, a)
}

// The outer two leave the most room by going to their far ends.
fn fit_in_order(show: Show, low: Reach, middle: Reach, high: Reach) -> Bool {
  proved require low.is_true_of(show), middle.is_true_of(show), high.is_true_of(show)
  claim result == any x: Hz, y: Hz, z: Hz {
    x <= y <= z and show.are_spaced(low.mic, middle.mic, high.mic, x, y, z)
  }

  direct = show.distances.get(:direct)
  between = Span {
    low: low.ends.low + if low.mic == middle.mic { 0 } else { direct },
    high: high.ends.high - if high.mic == middle.mic { 0 } else { direct },
  }

  for run in middle.usable.runs {
    if run.within(between) is some(part) {
      prove show.are_spaced(low.mic, middle.mic, high.mic, low.ends.low, part.first, high.ends.high)
      return true
    }
  }

  false
}

pub proof fn a_clean_plan_needs_room(show: Show, plan: [Hz]) {
  require show.knows_every_live_mic()
  claim if is_clean_plan(show, plan) { show.has_room_in_every_scene() }

  if is_clean_plan(show, plan) {
    prove every scene in show.scenes {
      every a in scene.live {
        every b in scene.live {
          every c in scene.live { show.has_room_for(a, b, c) }
        }
      }
    } by {
      prove show.are_spaced(a, b, c, plan[a], plan[b], plan[c])
    }
  }
}
