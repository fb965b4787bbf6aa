// Holds the kept microphones on today's settings.

import ./channels { Channels, Run }
import ./clashes { is_clean_plan }
import ./frequency { Hz }
import ./retunes
import ./show { Mic, MicId, Show }

// Returns them in the show's order.
pub fn kept_mics(show: Show) -> List<MicId> {
  claim every mic: MicId {
    result.has(mic) == (mic < show.mics.size and show.mics[mic].keep_line is not none)
  }

  show.mic_ids().filter(mic => show.mics[mic].is_kept())
}

// Says whether each of them has a setting today, and is allowed to stay there.
pub fn is_possible(show: Show) -> Bool { kept_mics(show).all(mic => show.home(mic) is not none) }

// Says whether `plan` leaves every kept microphone on today's setting.
pub spec fn is_obeyed(show: Show, plan: [Hz]) -> Bool {
  plan.size == show.mics.size
    and every id, mic in show.mics { mic.keep_line is none or mic.today == plan[id] }
}

// Returns the show that the searches see, in which a kept microphone has only today's channel.
pub fn pinned(show: Show) -> Show {
  require is_possible(show)
  claim is_pinned(result, show)

  Show { ..show, mics: show.mics.map(mic => pinned_mic(mic)) }
}

pub spec fn is_pinned(pinned: Show, show: Show) -> Bool {
  pinned.scenes == show.scenes
    and pinned.distances == show.distances
    and pinned.mics.size == show.mics.size
    and every id, mic in show.mics {
      pinned.mics[id].today == mic.today and every x: Hz {
        pinned.allows(id, x) == (show.allows(id, x) and (mic.keep_line is none or mic.today == x))
      }
    }
}

// The pinned show has just the clean plans that obey, and counts retunes the same way.
pub proof fn pinning_is_exact(pinned: Show, show: Show) {
  require is_pinned(pinned, show)
  claim retunes.unavoidable(pinned) == retunes.unavoidable(show)
  claim every plan: List<Hz> {
    is_clean_plan(pinned, plan) == (is_clean_plan(show, plan) and is_obeyed(show, plan))
  }

  claim every plan: List<Hz> {
    if plan.size == show.mics.size {
      retunes.needed_for(pinned, plan) == retunes.needed_for(show, plan)
    }
  }
}

fn pinned_mic(mic: Mic) -> Mic {
  if not mic.is_kept() { return mic }
  today = mic.today else panic("a new microphone can't be kept")
  Mic { ..mic, tuning: Channels { runs: [Run.only(today)] } }
}
