import random
import ./testing/shows { pick, theater_show, with_keeps, with_today }
import ./testing/typist { typed }

const valid = "permit: 863 to 865\nmic Ann: 863.1\nscene One: Ann\n"

// Returns what's wrong with a fourth line that's added to a valid show.
fn complaint(line: Str) -> Text {
  _ = parse("{valid}{line}") catch mistake {
    expect mistake.line == 4
    return mistake.message
  }

  "accepted"
}

test "reads every kind of line, in any order" {
  read = parse("""
    # A comment
    scene Act 1: Dawn: zoë, LEAD VOCAL  # Names ignore case.
    scene Interval:

    Mic Lead vocal: 606 to 630 step 25 kHz, 863.1
    mic Zoë:\t863.9 MHz
    permit TV gap: 606 to 614, 863 to 865
    distance 2a - b: 0.2 MHz
    """)

  stepped = Run { first: 606_000_000, step: 25_000, limit: 630_000_000 }
  expect read.mics == [
    Mic { name: "Lead vocal", tuning: Channels { runs: [stepped, Run.only(863_100_000)] } },
    Mic { name: "Zoë", tuning: Channels { runs: [Run.only(863_900_000)] } },
  ]

  expect read.permitted
    == [Span { low: 606_000_000, high: 614_000_000 }, Span { low: 863_000_000, high: 865_000_000 }]

  expect read.scenes
    == [Scene { name: "Act 1: Dawn", live: [1, 0] }, Scene { name: "Interval", live: [] }]
  expect Mix.all.map(each => read.distances.get(each) / 1000) == [350, 200, 50, 50, 50, 50, 50]
}

test "a show reads back the same, however it's typed" (seed: Int, spelling: Int) {
  meant = theater_show(seed)
  expect parse(typed(meant, spelling)) == meant
}

test "today's settings read back the same, however they're typed" (seed: Int, spelling: Int) {
  meant = with_today(theater_show(seed), seed)
  expect parse(typed(meant, spelling)) == meant
}

test "the kept microphones read back the same, however they're typed" (seed: Int, spelling: Int) {
  meant = with_keeps(theater_show(seed), seed)
  read = parse(typed(meant, spelling))
  check_keeps(read)
  expect read.mics.map(mic => mic.is_kept()) == meant.mics.map(mic => mic.is_kept())
}

type Positive = Hz where it > 0

test "any range, step and distance is read exactly" (
  ends: (Positive, Positive),
  step: Step,
  distances: Distances,
  spelling: Int,
) {
  (low, high) = (min(ends.0, ends.1), max(ends.0, ends.1))
  meant = Show {
    permitted: [Span { low, high }],
    mics: [Mic { name: "Ann", tuning: Channels { runs: [Run { first: low, step, limit: high }] } }],
    scenes: [Scene { name: "Solo", live: [0] }],
    distances,
  }

  expect parse(typed(meant, spelling)) == meant
}

test "a long show loses no microphone, scene or channel" {
  runs = List.filled_by(300, at => Run.only(606_000_000 + 25_000 * at))
  mics = List.filled_by(300, id => Mic {
    name: "M{id}",
    tuning: Channels { runs: copy runs[..if id == 0 { 300 } else { 1 }] },
  })

  everyone: List<MicId> = List.filled_by(300, mic => mic)
  meant = Show {
    permitted: runs.map(run => Span { low: run.first, high: run.first }),
    mics,
    scenes: List.filled_by(300, id => Scene {
      name: "S{id}",
      live: if id == 0 { everyone } else { [id] },
    }),
    distances: Distances.usual(),
  }

  expect parse(typed(meant, 1)) == meant
}

test "spaces after a unit are ignored" {
  expect parse("{valid}mic Bo: 863 MHz  to 865 MHz\t step 25 kHz")
    == parse("{valid}mic Bo: 863 to 865 step 25 kHz")
}

test "reads a file from Windows" {
  expect parse("\u{feff}{valid.replace("\n", "\r\n")}") == parse(valid)
}

test "a decimal comma isn't taken for a list" {
  expect complaint("mic Bo: 863,100").starts_with("write decimals with a point")
  expect complaint("mic Bo: 863, 100") == "accepted"
  expect parse("permit: 1 to 9\nmic 1: 2\nmic 2: 3\nscene A: 1,2").scenes[0].live == [0, 1]
}

test "a second colon doesn't turn a list into a name" {
  expect complaint("scene Finale: Ann: Bo\nmic Bo: 863.2")
    == "'Ann' would be left out, since the list starts after the last colon"
  expect complaint("permit TV: 606 to 614, except: 608 to 609") == range_in_label
  expect complaint(
    each("permit 606 to 614: the hall: 606 to 610", "permit TV 38 to 40: 606 to 630")
  ) == range_in_label
}

// Returns none if the show is refused, and then expects the mistake to be on `line`.
fn unless_refused(text: Str, line: Int) -> Show? {
  parse(text) catch mistake {
    expect mistake.line == line
    return none
  }
}

// Returns `items` as a list in which `slip` follows the first `count` of them.
fn with_slip(items: [Text], count: Size, slip: Str) -> Text {
  items[..count].join(", ") + slip + items[count..].join(", ")
}

const stray_colons: List<Text> = [":", " : ", ", others: ", "; others: ", ": and: "]

test "a mistyped scene is refused, or has everyone that it lists" (seed: Int, place: Size) {
  meant = theater_show(seed)
  names = meant.mics.map(mic => copy mic.name)
  list = with_slip(names, 1 + place % names.size, each(stray_colons))
  text = "{typed(meant, seed)}\nscene {each("Encore", "Act 3: Encore")}: {list}"
  live =
    unless_refused(text, text.lines().size).map(read => copy read.scenes[meant.scenes.size].live)
  expect live is none or live == meant.mic_ids()
}

test "a mistyped permit is refused, or has every range that it lists" {
  ranges: List<Text> = ["606 to 614", "173.7 MHz TO 175.1 MHz", "863000 kHz to 865"]
  list = with_slip(ranges, each(1..=3), each(stray_colons + [" except: ", " (indoors): "]))
  read = unless_refused("{valid}permit{each(" ", " TV: ", " Venue: hall: ")}{list}", 4)
  expect read is none or read == parse("{valid}permit: {ranges.join(", ")}")
}

const range_in_label = "labels can't hold ranges, and a permit's list starts after its last colon"

// Joins one choice from each of `parts`, in any case and with any spacing.
fn any_phrase(seed: Int, parts: [List<Text>]) -> Text {
  var rng = random.new(seed), text = ""
  spaces: List<Text> = ["", " ", " ", "   ", "\t", "\u{a0}", "\u{202f}"]
  for choices in parts {
    text.add(pick(edit rng, spaces))
    for c in pick(edit rng, choices).chars {
      text.add(if rng.chance(0.5) { "{c}".upper_ascii() } else { "{c}" })
    }
  }

  text
}

const numbers: List<Text> = ["606", "7", "173.75", "863000", "606.", ".5", "+614", "6.1e2"]
const units: List<Text> = ["", "khz", "mhz"]
const label_words: List<Text> = ["", "tv", "tv:", "except", "up to", "(", "zoë,", "auto", "9:"]

test "a range anywhere before a permit's last colon is refused" (seed: Int) {
  label = any_phrase(seed, [label_words, numbers, units, ["to"], numbers, units, label_words])
  expect complaint("{each("permit ", "PERMIT:", "permit : ")}{label}: 608 to 609") == range_in_label
}

test "a label with no range in it changes nothing" (seed: Int) {
  not_to: List<Text> = [", up to", "to tv", "toronto", "auto", "mw to", "and", ": to", "to:"]
  label = any_phrase(seed, [label_words, numbers, units, not_to, numbers, units, label_words])
  expect parse("{valid}permit {label}: 608 to 609 # was 606 to 614: too wide")
    == parse("{valid}permit: 608 to 609")
}

test "a name with a colon is read if it hides nothing" {
  line = each(
    "scene Act 1: Ann: ann",
    "scene Act 1: Ann leaves:",
    "scene Ann:",
    "scene Act 1: Scene 2: Ann\nmic 2: 864",
    "permit 606: the hall: 606 to 610",
  )

  expect complaint(line) == "accepted"
}

test "a song's number doesn't turn its cast into a comment" {
  expect complaint("scene Act 1: #3 Opening: Ann")
    == "'#' starts a comment, so write the number without it, or start the comment with a word"
}

test "a comment doesn't swallow the line after it" {
  expect complaint("# The end\rscene Finale: Ann") == "it has a line break that isn't LF or CR LF"
}

test "a scene with a number sign is refused, or has its cast" (number: u16) {
  line = each(
    "scene #{number}: {number}",
    "scene Act 1: #{number} Dawn: {number}",
    "scene Act 1: Song #{number}: {number}",
    "scene Act 1: Ann #{number}: {number}",
    "scene Dawn: #{number}",
  )

  is_live =
    unless_refused("{valid}{line}\nmic {number}: 864", 4).map(read => read.scenes[1].live.has(1))
  expect is_live != false
}

// Returns `line` with a number sign at each place after its first character, up to its last colon.
fn with_number_sign(line: Str) -> Text {
  at = each(1..=(line.find_last(':') else panic("there's a colon")))
  line[..at] + each("#", " # ", "## ", "#no. ", "# 3 ") + line[at..]
}

test "a number sign anywhere before a line's list is refused, and said to start a comment" {
  line = each(
    "scene Act 1: Opening: Ann",
    "SCENE Act 1: Ann: Dawn: Ann, Bo",
    "scene Two: Ann: Ann",
    "mic Handheld 1: 863",
    "permit TV 38: 606 to 614",
    "distance 2a-b: 1 kHz",
  )

  expect complaint("{with_number_sign(line)}\nmic Bo: 864").starts_with("'#' starts a comment")
}

test "a show with any of Unicode's line breaks is refused, or read whole" (seed: Int, place: Size) {
  meant = theater_show(seed)
  lines = typed(meant, seed).lines().map(line => copy line)
  at = place % lines.size
  ending = each("\n", "\r\n", "\r", "\u{b}", "\u{c}", "\u{85}", "\u{2028}", "\u{2029}")
  text = "{lines[..at].join("\n")} # Note{ending}{lines[at..].join("\n")}"
  read = unless_refused(text, max(at, 1))
  expect read is none or read == meant
}

test "a comment that hides nothing is ignored" {
  line = each(
    "#3 was cut",
    "mic Bo: 864 #2 in the rack",
    "scene Two: Ann # 3 minutes, after #2",
    "scene Two: #nobody",
    "# scene Two: Ann",
    "mic Bo: 864 # owner: the school",
    "distance 2a: 1 kHz # was: 50 kHz",
    "# Pasted\u{200e}\ttext\r\r\n",
  )

  expect complaint(line) == "accepted"
}

test "refuses a bad microphone" {
  expect complaint("mic ANN: 864") == "there's already a microphone called 'ANN'"
  expect complaint(each("mic: 864", "mic A, B: 864", "mic A: B: 864")).contains("needs a name")
  expect complaint("mic Bo:") == "expected the channels that 'Bo' can tune to"
  expect complaint(each("mic Bo: 864,", "mic Bo: 0", "mic Bo: x")).contains("radio frequency")
  expect complaint("mic Bo: 863 to 865").contains("needs a step")
  expect complaint("mic Bo: 863 to 865 step 25").starts_with("expected a step with its unit")
  expect complaint("mic Bo: 863 to 865 step 0 kHz") == "a step can't be 0"
  expect complaint("mic Bo: 865 to 863 step 1 MHz") == "the range '865 to 863' runs backward"
  expect complaint("mic Bo: 862 to 870 step 4 MHz") == "'Bo' has no permitted channel"
}

test "refuses a bad scene" {
  expect complaint("scene Two: Anne") == "no microphone is called 'Anne'"
  expect complaint("scene Two: Ann, ann") == "'ann' is in this scene twice"
  expect complaint("scene one: Ann") == "there's already a scene called 'one'"
  expect complaint("scene: Ann") == "a scene needs a name"
}

test "a setting for today needn't be allowed, and may come before its microphone" {
  expect parse("now ANN: 700000 kHz\n{valid}").mics[0].today == 700_000_000
}

test "refuses a bad setting for today" {
  expect complaint("now Anne: 863.1") == "no microphone is called 'Anne'"
  expect complaint(each("now: 863.1", "now Ann: 863.1: 863.2")).starts_with("no microphone")
  expect complaint(each("now Ann:", "now Ann: 863.1, 863.2", "now Ann: 863.1,"))
    == "expected one frequency, such as '863.125'"
  expect complaint("now Ann: {each("0", "x", "863 to 865", "863 to 865 step 1 MHz", "863 864")}")
    .starts_with("expected a radio frequency")
  expect complaint("now Ann: 863,1").starts_with("write decimals with a point")
  expect parse("now Ann: 863.1\n{valid}now ann: 863.1") fails Mistake {
    line: 5,
    message: "'ann' already has a 'now' line",
  }
}

test "a keep line may list numbers as a scene does, and have any comment" {
  read = parse("keep: 2,1 # wigs: Ann\n{valid}mic 1: 864\nmic 2: 865")
  expect read.mics.map(mic => mic.keep_line) == [none, 1, 1]
}

test "refuses a bad keep line" {
  expect complaint(each("keep:", "keep: # Ann")) == "expected the microphones to keep"
  expect complaint(each("keep wigs: Ann", "keep Ann:", "keep : wigs: Ann"))
    == "a 'keep' line can't have a label before its colon"
  expect complaint(each("keep: wigs: Ann", "keep:: Ann", "keep Ann", "keep: Ann,")) != "accepted"
  expect complaint("keep: Ann, Anne") == "no microphone is called 'Anne'"
  expect complaint("keep: Ann, ann") == "'ann' is already kept"
}

test "refuses any other bad line" {
  expect complaint("permit 863 to 865{each("", " # free")}").starts_with("expected a colon")
  expect complaint(each("permit:", "permit: 863")).starts_with("expected a range")
  expect complaint("mike Bo: 864").starts_with("expected permit, mic, scene, distance, now or keep")
  expect complaint("mic \u{1b}[2J: 864") == "it has a control character"
  expect complaint("distance 4a: 1 kHz").starts_with("expected one of direct, 2a-b, a+b-c")
  expect complaint("distance direct: 350").starts_with("expected a distance with its unit")
  expect complaint("distance direct:").starts_with("expected one distance")
  expect parse("{valid}distance 2a: 1 kHz\ndistance 2a: 2 kHz") fails Mistake { line: 5, .. }
}

test "a show needs a permit, a microphone and a scene" {
  text = each("", "mic A: 1\nscene S: A", "permit: 1 to 2\nscene S:", "permit: 1 to 2\nmic A: 1")
  expect parse(text) fails Mistake { line: none, .. }
}

test "any line is either read or refused" (line: Text) {
  _ = parse(
    valid + each("", "mic Bo: ", "permit: ", "distance 2a: ", "now Ann: ", "keep: ") + line
  ) catch _ {
    return
  }
}
