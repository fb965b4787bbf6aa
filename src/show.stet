// What the technician knows about a show.

import ./channels { Channels }
import ./frequency { Hz, Span }
import ./mix { Distances }

// A microphone's position in the show's list.
pub type MicId = Size

// `today` is what it's set to now, which needn't be allowed. It's none if the microphone is new.
// `keep_line` is the number of the show's line that keeps it there, if one does.
pub data Mic { name: Text, tuning: Channels, today: Hz? = none, keep_line: Int? = none }

pub fn Mic.is_kept(self) -> Bool { @keep_line is not none }

pub data Scene { name: Text, live: List<MicId> }

pub data Show {
  permitted: List<Span>,
  mics: List<Mic>,
  scenes: List<Scene>,
  distances: Distances,
  dropped: List<Text> = [],  // the names on an earlier page that the show no longer has
}

// Returns the channels that a microphone can tune to and is permitted to use.
pub fn Show.usable_channels(self, mic: MicId) -> Channels { @mics[mic].tuning.within(@permitted) }

pub fn Show.mic_ids(self) -> List<MicId> { List.filled_by(@mics.size, mic => mic) }

// Says whether a frequency is on a microphone's tuning steps and inside a permitted range.
pub fn Show.allows(self, mic: MicId, setting: Hz) -> Bool {
  require mic < @mics.size
  claim never panics

  @mics[mic].tuning.has(setting) and @permitted.any(range => range.has(setting))
}

// Says whether there was a `now` line or an earlier page, which always has at least one name.
pub fn Show.has_today(self) -> Bool {
  @mics.any(mic => mic.today is not none) or not @dropped.is_empty()
}

// Returns a microphone's setting today, if it's allowed to stay there.
pub fn Show.home(self, mic: MicId) -> Hz? {
  today = try @mics[mic].today
  if @allows(mic, today) { today } else { none }
}

// Returns today's settings, if every microphone has one and is allowed to stay there.
pub fn Show.unchanged_plan(self) -> List<Hz>? {
  claim if result is some(settings) { @allows_all(settings) }

  var settings = List<Hz>()
  for mic in @mic_ids() { settings.push(try @home(mic)) }
  settings
}

// Says whether every microphone has a setting today, and those are `settings`.
pub spec fn Show.is_tuned_to(self, settings: [Hz]) -> Bool {
  settings.size == @mics.size and every mic, setting in settings { @mics[mic].today == setting }
}

// Says whether `settings` leave a microphone where it is today.
pub fn Show.stays(self, mic: MicId, settings: [Hz]) -> Bool { @mics[mic].today == settings[mic] }

pub spec fn Show.allows_all(self, settings: [Hz]) -> Bool {
  settings.size == @mics.size and every mic, setting in settings { @allows(mic, setting) }
}

// Says whether there's a place for every microphone's setting, and those of `mics` are allowed.
pub spec fn Show.allows_each(self, mics: [MicId], settings: [Hz]) -> Bool {
  settings.size == @mics.size
    and every mic in mics { mic < @mics.size and @allows(mic, settings[mic]) }
}

// The same, for all the microphones that aren't in `moving`.
pub spec fn Show.allows_all_but(self, moving: [MicId], settings: [Hz]) -> Bool {
  settings.size == @mics.size
    and (every mic in moving { mic < @mics.size })
    and every mic, setting in settings { moving.has(mic) or @allows(mic, setting) }
}

pub fn Show.are_live_together(self, a: MicId, b: MicId) -> Bool {
  @scenes.any(scene => scene.live.has(a) and scene.live.has(b))
}

// Says whether one scene has all of these microphones live. They needn't be different.
pub spec fn Show.has_together(self, a: MicId, b: MicId, c: MicId, d: MicId) -> Bool {
  any scene in @scenes {
    scene.live.has(a) and scene.live.has(b) and scene.live.has(c) and scene.live.has(d)
  }
}

// Says whether these microphones can keep the direct distance apart on channels that they're
// allowed. They needn't be different, so this covers two as well as three.
pub spec fn Show.has_room_for(self, a: MicId, b: MicId, c: MicId) -> Bool {
  opaque

  require a < @mics.size, b < @mics.size, c < @mics.size

  any x: Hz, y: Hz, z: Hz { @are_spaced(a, b, c, x, y, z) }
}

pub spec fn Show.are_spaced(self, a: MicId, b: MicId, c: MicId, x: Hz, y: Hz, z: Hz) -> Bool {
  require a < @mics.size, b < @mics.size, c < @mics.size

  direct = @distances.get(:direct)
  @allows(a, x)
    and @allows(b, y)
    and @allows(c, z)
    and (a == b or (x - y).abs() >= direct)
    and (a == c or (x - z).abs() >= direct)
    and (b == c or (y - z).abs() >= direct)
}

// Says whether there's room for any two or three microphones that are live together.
pub spec fn Show.has_room_in_every_scene(self) -> Bool {
  opaque

  require @knows_every_live_mic()

  every scene in @scenes {
    every a in scene.live {
      every b in scene.live {
        every c in scene.live { not a <= b <= c or @has_room_for(a, b, c) }
      }
    }
  }
}

pub fn Show.knows_every_live_mic(self) -> Bool {
  @scenes.all(scene => scene.live.all(mic => mic < @mics.size))
}
