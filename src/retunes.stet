// Compares a plan's settings with today's.

import ./frequency { Hz }
import ./show { MicId, Show }

// The microphones that have a setting today, and another one in `plan`.
pub spec fn needed_for(show: Show, plan: [Hz]) -> Int {
  require plan.size == show.mics.size

  show.mic_ids().count(mic => show.mics[mic].today is some(today) and today != plan[mic])
}

// The microphones whose settings today are off their steps or not permitted.
pub spec fn unavoidable(show: Show) -> Int {
  show.mic_ids().count(mic => show.mics[mic].today is some(today) and not show.allows(mic, today))
}

// The same two counts, of just the microphones in `mics`.
pub spec fn needed_among(show: Show, mics: [MicId], plan: [Hz]) -> Int {
  require plan.size == show.mics.size, every mic in mics { mic < show.mics.size }

  mics.count(mic => show.mics[mic].today is some(today) and today != plan[mic])
}

pub spec fn unavoidable_among(show: Show, mics: [MicId]) -> Int {
  require every mic in mics { mic < show.mics.size }

  mics.count(mic => show.mics[mic].today is some(today) and not show.allows(mic, today))
}

pub fn count(show: Show, settings: [Hz]) -> Int {
  require settings.size == show.mics.size
  claim result == needed_for(show, settings)

  show.mic_ids().count(mic => show.mics[mic].today is not none and not show.stays(mic, settings))
}

pub fn count_unavoidable(show: Show) -> Int {
  claim result == unavoidable(show)
  claim every plan: List<Hz> {
    if show.allows_all(plan) { needed_for(show, plan) >= result }
  }

  show.mic_ids().count(mic => show.mics[mic].today is not none and show.home(mic) is none)
}

// Returns those that are new or retuned.
pub fn moved_mics(show: Show, settings: [Hz]) -> List<MicId> {
  show.mic_ids().filter(mic => not show.stays(mic, settings))
}

// A microphone that has to be set. `from` is none if it's new.
pub data Change { mic: MicId, from: Hz?, to: Hz }

pub fn changes(show: Show, settings: [Hz]) -> List<Change> {
  require settings.size == show.mics.size

  // Just those that are new or retuned are here, each with its own settings.
  claim every change: Change {
    result.has(change)
      == (change.mic < settings.size
        and change.from == show.mics[change.mic].today
        and change.to == settings[change.mic]
        and change.from != change.to)
  }

  // They come once each, in the show's order.
  claim every at in 1..result.size { result[at - 1].mic < result[at].mic }

  var found = List<Change>()
  for mic, to in settings {
    if not show.stays(mic, settings) { found.push(Change { mic, from: show.mics[mic].today, to }) }
  }

  found
}
