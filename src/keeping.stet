// Holds the kept microphones on today's settings.

import ./channels { Channels, Run }
import ./show { Mic, MicId, Show }

// Returns them in the show's order.
pub fn kept_mics(show: Show) -> List<MicId> {
  show.mic_ids().filter(mic => show.mics[mic].is_kept())
}

// Says whether each of them has a setting today, and is allowed to stay there.
pub fn is_possible(show: Show) -> Bool { kept_mics(show).all(mic => show.home(mic) is not none) }

// Returns the show that the searches see, in which a kept microphone has only today's channel.
pub fn pinned(show: Show) -> Show { Show { ..show, mics: show.mics.map(mic => pinned_mic(mic)) } }

fn pinned_mic(mic: Mic) -> Mic {
  if not mic.is_kept() { return mic }
  today = mic.today else panic("a new microphone can't be kept")
  Mic { ..mic, tuning: Channels { runs: [Run.only(today)] } }
}
