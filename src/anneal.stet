// Looks for the plan with the least harmful clashes, by simulated annealing. Each microphone in
// turn moves to a random channel, and favors the cheap channels more and more as a round goes on.

import random
import ./backtrack
import ./channels { Channels, Run }
import ./effort
import ./equations { Exclusion }
import ./frequency { Hz, Span }
import ./harm
import ./mix { Distances, Mix }
import ./show { MicId, Show }
import ./solver { Solver }

// A ghost costs about as many points as the microphones that the same coincidence hits. Two
// transmitters on top of each other make one of them useless, which is worse than any ghosts.
table penalty(kind: Mix) -> Int {
  :direct                            => 1_000_000
  :two_minus_one                     => 4
  :twice_minus_one or :difference    => 2
  :fifth_order or :double or :triple => 1
}

// Each round starts afresh, since a move seldom escapes from a poor choice of fixed channels.
const usual_rounds = 4

// A show with few possible plans gains more from new starts than from long rounds.
const short_rounds = 64

// These did best in trials on crowded shows of 12 to 40 microphones.
const first_temperature = 3.0
const last_temperature = 0.3

// `progress` goes from 0 to 1. A round lingers halfway between the two temperatures, since that's
// where a show that barely fits finds its clean plan.
fn temperature_at(progress: F64) -> F64 {
  cooled = 0.5 + 4.0 * (progress - 0.5).powi(3)
  first_temperature * (last_temperature / first_temperature).pow(cooled)
}

// A show with few possible plans stops early, since more moves would only repeat them.
const most_work_per_plan = 10_000.0

// What a move takes besides finding its exclusions, so that even the simplest moves use up a round.
const work_per_move = 20

// A channel that costs this many temperatures more than another is over three million times less
// likely, so it's not worth weighing.
const negligible_excess = 15.0

// `cost` is the sum of the clashes' penalties, leaving out those that are wholly among microphones
// that can't move. `away` counts the microphones that have a home and aren't on it.
type Candidate { settings: List<Hz>, cost: Int, away: Int = 0 }

fn Candidate.is_better_than(self, other: Candidate) -> Bool {
  (@cost, @away) < (other.cost, other.away)
}

// What a round is after, besides a low cost. No clean plan has fewer than `least_away` microphones
// away from their homes.
type Aim { homes: Map<MicId, Hz> = Map(), least_away: Int = 0 }

spec fn Aim.is_allowed(self, show: Show) -> Bool {
  every mic, home in @homes { mic < show.mics.size and show.allows(mic, home) }
}

fn Aim.is_met_by(self, candidate: Candidate) -> Bool {
  candidate.cost <= 0 and candidate.away <= @least_away
}

// Returns the microphone's home in place of `choice`, if that costs no more.
fn Aim.or_home(self, mic: MicId, choice: Hz, prices: [Price]) -> Hz {
  home = @homes.get(mic) else return choice
  if cost_at(prices, home) <= cost_at(prices, choice) { home } else { choice }
}

fn Aim.away(self, mic: MicId, setting: Hz) -> Int {
  if @homes.get(mic) is some(home) and home != setting { 1 } else { 0 }
}

// Returns the cheapest plan that it meets by about the time that the solver's work reaches
// `work_limit`. It takes one more round if that may get rid of the direct clashes.
pub fn search(show: Show, edit solver: Solver, work_limit: Size) -> List<Hz> {
  proved require solver.show == show
  claim solver.show == old solver.show and solver.show.allows_all(result)

  rounds = Rounds { ..Rounds(solver, work_limit), at_least: usual_rounds }
  var rng = random.new(1), best = rounds.run(edit solver, edit rng, Aim {})

  // Making room for a microphone can take several moves at once, which a round won't find.
  spacing_work = effort.for_spacing_out(work_limit)
  if best.cost >= penalty(:direct) and spaced_out(show, spacing_work) is some(settings) {
    found = cool(edit solver, rounds.work_each, edit rng, from: settings)
    if found.is_better_than(best) { best = found }
  }

  best.settings
}

// The same, but a microphone goes back to today's setting whenever that costs no more. One round
// starts from today's settings, and one from `fresh`, in case that's far less harmful. No clean
// plan retunes fewer than `least_away` of those that could stay.
pub fn search_near_today(show: Show, work_limit: Int, fresh: [Hz], least_away: Int) -> List<Hz> {
  proved require show.allows_all(fresh)
  claim show.allows_all(result)

  var solver = Solver(show), aim = Aim { least_away }
  for mic in solver.movable {
    if show.home(mic) is some(home) { aim.homes[mic] = home }
  }

  today = List.filled_by(fresh.size, mic => aim.homes.get(mic) else fresh[mic])
  var rng = random.new(1)
  Rounds(solver, work_limit).run(edit solver, edit rng, aim, starts: [today, copy fresh]).settings
}

// A search has up to `count` rounds. Passing `work_limit` only stops it once `at_least` have run.
type Rounds { count: Int, work_each: Int, work_limit: Int, at_least: Int = 1 }

// Divides up the work that the solver has left.
fn Rounds.new(solver: Solver, work_limit: Int) -> Rounds {
  var useful = most_work_per_plan
  for each in solver.usable { useful *= F64(each.count()) }
  work = useful.to_int_clamped(0, max(work_limit - solver.work, 0))
  count = if work < work_limit - solver.work { short_rounds } else { usual_rounds }
  Rounds { count, work_each: work / count, work_limit }
}

// Returns the best plan of any round, and stops as soon as one meets the aim. The first round
// starts from its own guess, and the next ones from `starts`.
fn Rounds.run(
  self,
  edit solver: Solver,
  edit rng: random.Rng,
  aim: Aim,
  starts: [List<Hz>] = [],
) -> Candidate {
  proved require aim.is_allowed(solver.show),
    every start in starts { solver.show.allows_all(start) }
  claim solver.show == old solver.show and solver.show.allows_all(result.settings)

  var best = cool(edit solver, @work_each, edit rng, aim: aim)
  for round in 1..@count {
    if aim.is_met_by(best) or (round >= @at_least and solver.work > @work_limit) { break }
    from: List<Hz>? = if starts.is_empty() {
      none
    } else if round <= starts.size {
      copy starts[round - 1]
    } else {
      // A round's own guess would stay near the homes, which have been tried, so this ignores them.
      first_guess(edit solver, edit rng, Aim {}).settings
    }

    found = cool(edit solver, @work_each, edit rng, from, aim)
    if found.is_better_than(best) { best = found }
  }

  best
}

// Looks for settings that have no direct clash, whatever their ghosts.
fn spaced_out(show: Show, work_limit: Int) -> List<Hz>? {
  claim if result is some(settings) { show.allows_all(settings) }

  var distances = Distances { by_mix: [0; 7] }
  distances.set(:direct, show.distances.get(:direct))
  var solver = Solver(Show { ..show, distances })
  if backtrack.search_movable(edit solver, work_limit) is :found(settings) {
    settings
  } else {
    none
  }
}

fn priced(edit solver: Solver, settings: [Hz], aim: Aim) -> Candidate {
  proved require solver.show.allows_all(settings)
  claim solver.show == old solver.show and result.settings == settings

  var cost = 0, away = 0, placed = solver.stuck_mics()
  for mic in copy solver.movable {
    cost += cost_at(price_list(solver.exclusions(mic, placed, settings)), settings[mic])
    away += aim.away(mic, settings[mic])
    placed.push(mic)
  }

  Candidate { settings, cost, away }
}

// Leaves at home as many microphones as have no clash there. Then it sets the others one at a time,
// starting with those that have the fewest channels.
fn first_guess(edit solver: Solver, edit rng: random.Rng, aim: Aim) -> Candidate {
  proved require aim.is_allowed(solver.show)
  claim solver.show == old solver.show and solver.show.allows_all(result.settings)

  var order = copy solver.movable
  rng.shuffle(edit order)
  order.sort_by(mic => solver.usable[mic].count())

  var guess = Candidate { settings: solver.lowest, cost: 0 }
  var placed = solver.stuck_mics()
  for mic in order {
    home = aim.homes.get(mic) else continue
    if solver.exclusions(mic, placed, guess.settings).any(each => each.span.has(home)) { continue }
    guess.settings[mic] = home
    placed.push(mic)
  }

  for mic in order {
    if placed.has(mic) { continue }
    prices = price_list(solver.exclusions(mic, placed, guess.settings))
    choice =
      aim.or_home(mic, choose(solver.usable[mic], prices, last_temperature, edit rng), prices)
    guess.settings[mic] = choice
    guess.cost += cost_at(prices, choice)
    guess.away += aim.away(mic, choice)
    placed.push(mic)
  }

  guess
}

// Runs one round, of about `work` steps, and returns the cheapest plan in it. It starts from a
// guess unless it's given settings.
fn cool(
  edit solver: Solver,
  work: Int,
  edit rng: random.Rng,
  from: List<Hz>? = none,
  aim: Aim = Aim {},
) -> Candidate {
  proved require aim.is_allowed(solver.show)
  proved require if from is some(settings) { solver.show.allows_all(settings) }
  claim solver.show == old solver.show and solver.show.allows_all(result.settings)

  start = solver.work
  var current = if from is some(settings) {
    priced(edit solver, settings, aim)
  } else {
    first_guess(edit solver, edit rng, aim)
  }

  if solver.movable.is_empty() { return current }

  var best = copy current, turn = rng.below(solver.movable.size)
  everyone: List<MicId> = List.filled_by(current.settings.size, mic => mic)

  while not aim.is_met_by(best) and solver.work - start < work {
    invariant solver.show.allows_all(current.settings) and solver.show.allows_all(best.settings)

    temperature = temperature_at(F64(solver.work - start) / F64(work))
    turn = (turn + 1) % solver.movable.size
    mic = solver.movable[turn]
    prices = price_list(solver.exclusions(mic, everyone, current.settings))
    choice = aim.or_home(mic, choose(solver.usable[mic], prices, temperature, edit rng), prices)
    solver.work += work_per_move + solver.usable[mic].runs.size

    current.cost += cost_at(prices, choice) - cost_at(prices, current.settings[mic])
    current.away += aim.away(mic, choice) - aim.away(mic, current.settings[mic])
    current.settings[mic] = choice
    if current.is_better_than(best) { best = current }
  }

  best
}

// What it costs a microphone to be anywhere in a span.
type Price { span: Span, cost: Int }

// Adds up overlapping exclusions. The result covers every frequency once, lowest first.
fn price_list(exclusions: [Exclusion]) -> List<Price> {
  var changes = List<(Int, Int)>()
  for exclusion in exclusions {
    points = penalty(exclusion.mix)
    if exclusion.mix is :direct {
      // This is the rule on harm: a direct clash counts again for each part of the distance that
      // its gap is under. The other microphone is in the middle of the span.
      for part in harm.direct_parts {
        charge(middle_of(exclusion.span, part), points, edit changes)
      }
    } else {
      charge(exclusion.span, points, edit changes)
    }
  }

  changes.sort_by_int(change => change.0)
  var prices = List<Price>(), low = 0, cost = 0
  for (at, change) in changes {
    if at > low {
      prices.push(Price { span: Span { low, high: at - 1 }, cost })
      low = at
    }

    cost += change
  }

  prices.push(Price { span: Span { low, high: Int.max_value() }, cost })
  prices
}

// The cost goes up by `points` where the span starts, and down again just after it ends.
fn charge(span: Span, points: Int, edit changes: List<(Int, Int)>) {
  changes.push((span.low, points))
  changes.push((span.high + 1, -points))
}

// Returns the middle half of a span if `part` is 2, the middle quarter if it's 4, and so on.
fn middle_of(span: Span, part: Int) -> Span {
  half_width = (span.high - span.low) / 2
  inset = half_width - half_width / part
  Span { low: span.low + inset, high: span.high - inset }
}

fn prices_from(prices: [Price], channel: Hz) -> [Price] {
  prices[prices.partition_point(price => price.span.high < channel)..]
}

fn cost_at(prices: [Price], channel: Hz) -> Int { prices_from(prices, channel)[0].cost }

// Picks a channel at random. One that costs `temperature` more than another is e times less likely.
fn choose(usable: Channels, prices: [Price], temperature: F64, edit rng: random.Rng) -> Hz {
  claim usable.has(result)

  var offers = List<(Run, Int)>(), least = Int.max_value()
  for run in usable.runs {
    invariant every offer in offers { usable.includes(offer.0) }

    for price in prices_from(prices, run.first) {
      if price.span.low > run.limit { break }
      is_negligible = F64(price.cost - least) > negligible_excess * temperature
      if not is_negligible and run.within(price.span) is some(part) {
        offers.push((part, price.cost))
        least = min(least, price.cost)
      }
    }
  }

  weights = offers.map(((run, cost)) => F64(run.count()) * (F64(least - cost) / temperature).exp())
  (run, _) = offers[rng.weighted(weights) else panic("the cheapest channel has a weight of 1")]
  run.channel(rng.below(run.count()))
}
