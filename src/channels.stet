// Sets of channels. They're kept as evenly stepped runs and never listed one by one, so a unit with
// very fine steps costs no more than one with coarse steps.

import ./frequency { Hz, Span }

pub type Step = Hz where it > 0

// The channels first, first + step, first + 2 × step and so on, as far as `limit`.
pub data Run { first: Hz, step: Step, limit: Hz } where first <= limit

pub fn Run.only(channel: Hz) -> Run { Run { first: channel, step: 1, limit: channel } }

pub fn Run.has(self, frequency: Int) -> Bool {
  @first <= frequency <= @limit and (frequency - @first) % @step == 0
}

pub fn Run.count(self) -> Int { (@limit - @first) / @step + 1 }

pub fn Run.channel(self, index: Int) -> Hz {
  claim if 0 <= index < @count() { @has(result) }

  @first + index * @step
}

// Returns the channels that are inside `span`, or none if there aren't any.
pub fn Run.within(self, span: Span) -> Run? {
  claim every frequency: Hz {
    (result is some(part) and part.has(frequency)) == (@has(frequency) and span.has(frequency))
  }

  low = max(span.low, @first)
  high = min(span.high, @limit)
  if low > high { return none }
  first = @first + (low - @first).ceil_div(@step) * @step
  if first > high { return none }
  Run { first, step: @step, limit: high }
}

// The runs are in no order, and may overlap.
pub data Channels { runs: List<Run> }

pub fn Channels.has(self, frequency: Int) -> Bool { @runs.any(run => run.has(frequency)) }

pub spec fn Channels.includes(self, run: Run) -> Bool {
  every frequency: Hz {
    if run.has(frequency) { @has(frequency) }
  }
}

pub fn Channels.is_empty(self) -> Bool { @runs.is_empty() }

// A channel that's in two runs counts twice.
pub fn Channels.count(self) -> Int { @runs.sum(run => run.count()) }

// Returns the channels that are inside any of `spans`.
pub fn Channels.within(self, spans: [Span]) -> Channels {
  claim every frequency: Hz {
    result.has(frequency) == (@has(frequency) and spans.any(span => span.has(frequency)))
  }

  // Going by the gaps keeps a channel once, however many spans it's in.
  @without(gaps_between(spans))
}

// Returns the channels that are inside none of `spans`.
pub fn Channels.without(self, take spans: List<Span>) -> Channels {
  claim every frequency: Hz {
    result.has(frequency) == (@has(frequency) and not covers(old spans, frequency))
  }

  gaps = gaps_between(spans)
  var runs = List<Run>()
  for at, run in @runs {
    invariant every frequency: Hz {
      runs.any(part => part.has(frequency))
        == (@runs[..at].any(done => done.has(frequency)) and covers(gaps, frequency))
    }

    run.add_parts(gaps, edit runs)
  }

  Channels { runs }
}

// Adds the parts of this run that are inside `gaps`.
fn Run.add_parts(self, gaps: [Span], edit parts: List<Run>) {
  proved require are_in_order(gaps)
  claim every frequency: Hz {
    parts.any(part => part.has(frequency))
      == ((old parts).any(part => part.has(frequency))
        or (@has(frequency) and covers(gaps, frequency)))
  }

  start = gaps.partition_point(gap => gap.high < @first)
  for at in start..gaps.size {
    if gaps[at].low > @limit { break }
    if @within(gaps[at]) is some(part) { parts.push(part) }
  }
}

pub spec fn covers(spans: [Span], frequency: Int) -> Bool {
  any span in spans { span.low <= frequency <= span.high }
}

spec fn are_in_order(spans: [Span]) -> Bool {
  every later in 0..spans.size {
    every at in 0..later {
      spans[at].low <= spans[later].low and spans[at].high <= spans[later].high
    }
  }
}

// Returns the stretches that no span covers, lowest first.
fn gaps_between(take spans: List<Span>) -> List<Span> {
  claim are_in_order(result)
  claim every frequency: Hz { covers(result, frequency) != covers(old spans, frequency) }

  spans.sort_by_int(span => span.low)
  var gaps = List<Span>(), low = 0
  for at, span in spans {
    invariant every gap in gaps {
      gap.low <= low and every later in spans[at..] { gap.high < later.low }
    }

    invariant every frequency: Hz {
      (covers(gaps, frequency) or frequency >= low) != covers(spans[..at], frequency)
    }

    if span.low > low { gaps.push(Span { low, high: span.low - 1 }) }
    low = max(low, span.high + 1)
  }

  // This stops one short, so that the gaps can have gaps of their own.
  gaps.push(Span { low, high: Int.max_value() - 1 })
  gaps
}

// Returns a span that has all the channels.
pub fn Channels.bounds(self) -> Span {
  require not @is_empty()
  claim every frequency: Hz {
    if @has(frequency) { result.has(frequency) }
  }

  var bounds = Span { low: @runs[0].first, high: @runs[0].limit }
  for run in @runs {
    bounds = Span { low: min(bounds.low, run.first), high: max(bounds.high, run.limit) }
  }

  bounds
}

// Returns the lowest channel and the highest, which may be below its run's limit.
pub fn Channels.ends(self) -> Span {
  require not @is_empty()
  claim @has(result.low) and @has(result.high)
  claim every frequency: Hz {
    if @has(frequency) { result.has(frequency) }
  }

  var ends = Span { low: @runs[0].first, high: @runs[0].first }
  for run in @runs {
    last = run.channel(run.count() - 1)
    ends = Span { low: min(ends.low, run.first), high: max(ends.high, last) }
  }

  ends
}

// Returns the channel that's farthest from its nearest point, or none if every channel is closer
// than `at_least` to one. The lowest wins a tie.
pub fn Channels.farthest_from(self, points: [Hz], at_least: Int) -> Hz? {
  require not points.is_empty()
  claim if result is some(channel) { @has(channel) }

  // The best channel of a run is at one of its ends, or beside the middle of two points.
  sorted = points.sorted()
  var candidates = List<Hz>()
  for run in @runs {
    candidates.extend([run.first, run.channel(run.count() - 1)])
    for at in 1..sorted.size {
      middle = (sorted[at - 1] + sorted[at]) / 2
      below = (middle - run.first).floor_div(run.step)
      if 0 <= below < run.count() - 1 {
        candidates.extend([run.channel(below), run.channel(below + 1)])
      }
    }
  }

  best = try candidates.max_by(channel => (clearance(channel, sorted), -channel))
  if clearance(best, sorted) < at_least { none } else { best }
}

fn clearance(channel: Hz, sorted: [Hz]) -> Int {
  above = sorted.partition_point(point => point < channel)
  if above == 0 { return sorted[0] - channel }
  if above == sorted.size { return channel - sorted[above - 1] }
  min(channel - sorted[above - 1], sorted[above] - channel)
}
