// What the technician knows about a show.

import ./channels { Channels }
import ./frequency { Span }
import ./mix { Distances }

// A microphone's position in the show's list.
pub type MicId = Size

pub data Mic { name: Text, tuning: Channels }
pub data Scene { name: Text, live: List<MicId> }

pub data Show { permitted: List<Span>, mics: List<Mic>, scenes: List<Scene>, distances: Distances }

// Returns the channels that a microphone can tune to and is permitted to use.
pub fn Show.usable_channels(self, mic: MicId) -> Channels { @mics[mic].tuning.within(@permitted) }

pub fn Show.mic_ids(self) -> List<MicId> { List.filled_by(@mics.size, mic => mic) }
