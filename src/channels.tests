type Small = Int where 0 <= it <= 40
type SmallStep = Int where 1 <= it <= 7
data Steps { first: Small, step: SmallStep, length: Small }

fn channels_of(tuning: [Steps]) -> Channels {
  Channels {
    runs: tuning.map(s => Run { first: s.first, step: s.step, limit: s.first + s.length }),
  }
}

fn spans_of(ends: [(Small, Small)]) -> List<Span> {
  ends.map(((low, length)) => Span { low, high: low + length })
}

fn listed(channels: Channels) -> List<Int> {
  List.filled_by(100, frequency => Int(frequency)).filter(frequency => channels.has(frequency))
}

test "a range that starts between two steps doesn't shift them" {
  tuning = channels_of([Steps { first: 10, step: 5, length: 22 }])
  expect listed(tuning) == [10, 15, 20, 25, 30]
  expect listed(tuning.within([Span { low: 12, high: 25 }])) == [15, 20, 25]
  expect tuning.within([Span { low: 16, high: 19 }]).is_empty()
}

test "keeps just the channels in the spans" (tuning: List<Steps>, ends: List<(Small, Small)>) {
  (channels, spans) = (channels_of(tuning), spans_of(ends))
  expected = listed(channels).filter(channel => spans.any(s => s.low <= channel <= s.high))
  expect listed(channels.within(spans)) == expected
  expect channels.within(spans).is_empty() == expected.is_empty()
}

test "drops just the channels in the spans" (tuning: List<Steps>, ends: List<(Small, Small)>) {
  (channels, spans) = (channels_of(tuning), spans_of(ends))
  expected = listed(channels).filter(channel => not spans.any(s => s.low <= channel <= s.high))
  expect listed(channels.without(spans)) == expected
  expect channels.without(spans).is_empty() == expected.is_empty()
}

test "finds the farthest channel" (
  tuning: List<Steps>,
  first: Small,
  more: List<Small>,
  least: Small,
) {
  points: List<Hz> = ([first] + more).map(point => Hz(point))
  scored = listed(channels_of(tuning)).map(channel => {
    (points.map(point => (point - channel).abs()).min() else panic("there's a point"), -channel)
  })

  best = scored.filter(score => score.0 >= least).max()
  expect channels_of(tuning).farthest_from(points, least).map(channel => Int(channel))
    == best.map(score => -score.1)
}
