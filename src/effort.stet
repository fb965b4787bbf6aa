// Shares out the work that --effort allows. Work is counted in the solver's steps, and each group
// gets all of it.
//
// Without today's settings, a group is planned from scratch, which takes the work once. With them
// it may take twice the work, since it adds a third for the fewest retunes, a half for annealing
// near today's settings, and a sixth to see what moving the kept microphones would gain.
//
// Changing any of these numbers changes the page that a crowded show gets.

import ./channels { Channels }
import ./show { Show }

pub const default_level = 10
const work_per_level = 100_000_000

pub fn work_at(level: u16) -> Size { Int(level) * work_per_level }

// From scratch, backtracking goes first, and annealing gets whatever it leaves of the work.
pub fn for_backtracking(work: Size) -> Int { work / 5 }

// This is extra, and is only spent if annealing leaves a direct clash. However low the effort,
// avoiding one is worth about a tenth of a second.
pub fn for_spacing_out(work: Size) -> Int { max(work / 10, work_per_level / 10) }

pub fn for_fewest_retunes(show: Show, work: Size) -> Int { unless_small(show, work, work / 3) }

pub fn for_annealing_near_today(work: Size) -> Int { work / 2 }

pub fn for_moving_kept_mics(show: Show, work: Size) -> Int { unless_small(show, work, work / 6) }

// From the default effort up, a small show is searched to the end, however many scenes it has.
fn unless_small(show: Show, work: Size, share: Int) -> Int {
  if work >= work_at(default_level) and is_small(show) { Int.max_value() } else { share }
}

// Says whether a show has up to six microphones of ten channels each, which is few enough to try
// every plan.
pub fn is_small(show: Show) -> Bool {
  show.mics.size <= 6 and show.mic_ids().all(mic => has_at_most(show.usable_channels(mic), 10))
}

// A channel that's in several runs counts once.
fn has_at_most(usable: Channels, most: Int) -> Bool {
  if usable.runs.any(run => run.count() > most) { return false }
  Set.of(usable.runs.flat_map(run => List.filled_by(run.count(), at => run.channel(at)))).size
    <= most
}
