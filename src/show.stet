// What the technician knows about a show.

import ./channels { Channels }
import ./frequency { Hz, Span }
import ./mix { Distances }

// A microphone's position in the show's list.
pub type MicId = Size

pub data Mic { name: Text, tuning: Channels }
pub data Scene { name: Text, live: List<MicId> }

pub data Show { permitted: List<Span>, mics: List<Mic>, scenes: List<Scene>, distances: Distances }

// Returns the channels that a microphone can tune to and is permitted to use.
pub fn Show.usable_channels(self, mic: MicId) -> Channels { @mics[mic].tuning.within(@permitted) }

pub fn Show.mic_ids(self) -> List<MicId> { List.filled_by(@mics.size, mic => mic) }

// Says whether a frequency is on a microphone's tuning steps and inside a permitted range.
pub fn Show.allows(self, mic: MicId, setting: Hz) -> Bool {
  require mic < @mics.size
  claim never panics

  @mics[mic].tuning.has(setting) and @permitted.any(range => range.has(setting))
}

pub spec fn Show.allows_all(self, settings: [Hz]) -> Bool {
  settings.size == @mics.size and every mic, setting in settings { @allows(mic, setting) }
}

// Says whether there's a place for every microphone's setting, and those of `mics` are allowed.
pub spec fn Show.allows_each(self, mics: [MicId], settings: [Hz]) -> Bool {
  settings.size == @mics.size
    and every mic in mics { mic < @mics.size and @allows(mic, settings[mic]) }
}

// Says whether one scene has all of these microphones live. They needn't be different.
pub spec fn Show.has_together(self, a: MicId, b: MicId, c: MicId, d: MicId) -> Bool {
  any scene in @scenes {
    scene.live.has(a) and scene.live.has(b) and scene.live.has(c) and scene.live.has(d)
  }
}

pub fn Show.knows_every_live_mic(self) -> Bool {
  @scenes.all(scene => scene.live.all(mic => mic < @mics.size))
}
