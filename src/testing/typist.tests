// The many ways that a technician might type a show. Nothing here uses the program's own table of
// mixes, or its reading or writing of numbers.

import random
import ../frequency { Span }
import ../mix { Distances }
import ../show { Mic, Scene, Show }

// The formulas and default distances that README.md gives.
const formulas: List<Text> = ["direct", "2a-b", "a+b-c", "3a-2b", "a-b", "2a", "3a"]
pub const default_distances: [Int; 7] = [350_000, 100_000, 50_000, 50_000, 50_000, 50_000, 50_000]

// Writes a show's file, with its spelling and the order of its lines chosen by `seed`.
pub fn typed(show: Show, seed: Int) -> Text {
  var typist = Typist { rng: random.stream(seed, 2) }

  // Each kind of line keeps its own order, since that's the order of the show's lists.
  var kinds = [
    typist.permit_lines(show.permitted),
    show.mics.map(mic => typist.mic_line(mic)),
    show.scenes.map(scene => typist.scene_line(scene, show.mics)),
    typist.distance_lines(show.distances),
    show.mics.filter_map(mic => typist.now_line(mic)),
    typist.keep_lines(show.mics),
  ]

  var text = typist.one_of(["", "\u{feff}"])
  ending = typist.one_of(["\n", "\r\n"])
  while kinds.any(lines => not lines.is_empty()) {
    edit lines = kinds[typist.rng.below(6)]
    line = if lines.is_empty() { "" } else { lines.remove(0) }
    comment = typist.one_of(["", "", " ", "# mic Extra: 606, 607", " # to: 5,5"])
    is_scene = line.trim().lower_ascii().starts_with("scene")
    text.add(line + (if is_scene { comment.replace(":", "") } else { comment }) + ending)
  }

  if typist.rng.chance(0.5) { text.trim_end() } else { text }
}

type Typist { rng: random.Rng }

fn Typist.one_of(edit self, choices: [Str]) -> Text { choices[@rng.below(choices.size)] }

fn Typist.space(edit self) -> Text { @one_of([" ", " ", "   ", "\t"]) }

fn Typist.any_case(edit self, word: Str) -> Text {
  @one_of([word, word.lower_ascii(), word.upper_ascii().replace("ë", "Ë")])
}

fn Typist.keyword(edit self, word: Str) -> Text { @space() + @any_case(word) + @space() }

// Writes `hertz` in a unit of 10^places Hz, with any number of zeros at the end.
fn Typist.decimal(edit self, hertz: Int, places: Int) -> Text {
  unit = Int(10).pow(places)
  var digits = (hertz % unit).zero_pad(places)
  while digits.ends_with("0") and @rng.chance(0.85) { _ = digits.pop() }
  if digits.is_empty() { "{hertz / unit}" } else { "{hertz / unit}.{digits}" }
}

fn Typist.with_unit(edit self, hertz: Int) -> Text {
  (places, unit) = if @rng.chance(0.5) { (3, "kHz") } else { (6, "MHz") }
  @decimal(hertz, places) + @one_of(["", " "]) + @any_case(unit)
}

fn Typist.frequency(edit self, hertz: Int) -> Text {
  if @rng.chance(0.6) { @decimal(hertz, 6) } else { @with_unit(hertz) }
}

fn Typist.range(edit self, low: Int, high: Int) -> Text {
  @frequency(low) + @keyword("to") + @frequency(high)
}

fn Typist.line(edit self, keyword: Str, name: Str, items: [Text]) -> Text {
  head = @one_of(["", "  "]) + @any_case(keyword) + @space() + name
  head + @one_of([":", ": ", " : "]) + items.join(@one_of([", ", " , ", ",\t"]))
}

fn Typist.permit_lines(edit self, permitted: [Span]) -> List<Text> {
  permitted.chunks(@rng.between(1, 3)).map(spans => {
    ranges = spans.map(span => @range(span.low, span.high))
    @line("permit", @one_of(["", "TV gap", "1, up to 900", "Venue: hall"]), ranges)
  })
}

fn Typist.mic_line(edit self, mic: Mic) -> Text {
  items = mic.tuning.runs.map(run => {
    if run.first == run.limit and run.step == 1 { return @frequency(run.first) }
    @range(run.first, run.limit) + @keyword("step") + @with_unit(run.step)
  })

  @line("mic", mic.name, items)
}

fn Typist.now_line(edit self, mic: Mic) -> Text? {
  setting = @frequency(try mic.today)
  name = @any_case(mic.name)
  @line("now", name, [setting])
}

fn Typist.keep_lines(edit self, mics: [Mic]) -> List<Text> {
  var names = mics.filter(mic => mic.keep_line is not none).map(mic => @any_case(mic.name))
  @rng.shuffle(edit names)
  names.chunks(@rng.between(1, 3)).map(listed => @line("keep", "", listed))
}

fn Typist.scene_line(edit self, scene: Scene, mics: [Mic]) -> Text {
  names = scene.live.map(mic => @any_case(mics[mic].name))
  @line("scene", scene.name, names)
}

fn Typist.distance_lines(edit self, distances: Distances) -> List<Text> {
  var lines = List<Text>()
  for at, distance in distances.by_mix {
    if distance == default_distances[at] and @rng.chance(0.7) { continue }
    formula = @any_case(formulas[at].replace("-", @one_of(["-", " - "])))
    lines.push(@line("distance", formula, [@with_unit(distance)]))
  }

  @rng.shuffle(edit lines)
  lines
}
