// Microphones that are never live together may share a channel. That's no clash, but it goes wrong
// if an actor forgets to switch off, so this finds the settings and spares that need a note.

import ./frequency { Hz }
import ./show { MicId, Show }

// Returns the later microphones that are close to `mic`, and are never live with it.
pub fn sharers(show: Show, settings: [Hz], mic: MicId) -> List<MicId> {
  show.mic_ids()[mic + 1..].filter(other => {
    (settings[other] - settings[mic]).abs() < show.distances.get(:direct)
      and not show.are_live_together(mic, other)
  })
}

// A microphone's spare, and the other microphones that are set close to it, in the show's order.
pub data SharedSpare { mic: MicId, spare: Hz, others: List<MicId> }

// Says whether `other` is another microphone, and is set less than the direct distance from
// `spare`.
spec fn is_in_the_way(show: Show, settings: [Hz], mic: MicId, spare: Hz, other: MicId) -> Bool {
  direct = show.distances.get(:direct)
  other < settings.size and other != mic and spare - direct < settings[other] < spare + direct
}

// Returns the spares that need a note, in the order of the microphones and then of their spares.
pub fn shared_spares(show: Show, settings: [Hz], spares: [List<Hz>]) -> List<SharedSpare> {
  require settings.size == show.mics.size

  // Every spare that's close to another microphone's setting is here.
  claim every mic, offered in spares {
    every spare in offered {
      every other in 0..settings.size {
        if is_in_the_way(show, settings, mic, spare, other) {
          result.any(note => note.mic == mic and note.spare == spare)
        }
      }
    }
  }

  // What's here is a spare, with just the microphones that it's close to, and there's at least one.
  claim every note in result {
    note.mic < spares.size
      and spares[note.mic].has(note.spare)
      and not note.others.is_empty()
      and every other: MicId {
        note.others.has(other) == is_in_the_way(show, settings, note.mic, note.spare, other)
      }
  }

  var found = List<SharedSpare>()
  for mic, offered in spares {
    for spare in offered {
      others = set_close_to(show, settings, mic, spare)
      if not others.is_empty() { found.push(SharedSpare { mic, spare, others }) }
    }
  }

  found
}

fn set_close_to(show: Show, settings: [Hz], mic: MicId, spare: Hz) -> List<MicId> {
  require settings.size == show.mics.size
  claim every other: MicId {
    result.has(other) == is_in_the_way(show, settings, mic, spare, other)
  }

  direct = show.distances.get(:direct)
  show.mic_ids().filter(other => other != mic and (settings[other] - spare).abs() < direct)
}
