// Reads a show from its file, whose format README.md describes.

import unicode
import ./channels { Channels, Run, Step }
import ./frequency { Hz, Span }
import ./keeping
import ./mix { Distances, Mix }
import ./show { Mic, MicId, Scene, Show }

// `line` is none if the mistake is in the file as a whole.
pub data Mistake { line: Int?, message: Text }

// A mistake in the line that's being read.
type BadLine { message: Text }

fn bad(take message: Text) -> BadLine { BadLine { message } }

// A line of the form `KEYWORD NAME: ITEM, ITEM`.
type Entry { line: Int, keyword: Text, name: Text, items: List<Text> }

pub fn parse(text: Str) -> Show {
  var entries = List<Entry>()
  for index, line in text.trim_prefix("\u{feff}").lines() {
    if on_line(index + 1, () => parse_line(index + 1, line)) is some(entry) { entries.push(entry) }
  }

  // These are read last, so that one can name a microphone that's further down.
  entries.sort_by(entry => entry.keyword is "scene" | "now" | "keep")
  var draft = Draft {}
  for entry in entries { on_line(entry.line, () => draft.add(entry)) }
  (take draft).finish()
}

// Refuses the first `keep` line with a microphone that can't stay. That's only known once any
// earlier page has given its settings.
pub fn check_keeps(show: Show) {
  claim succeeds == keeping.is_possible(show)

  faults = show.mic_ids().filter_map(id => {
    (try show.mics[id].keep_line, id, try reason_to_move(show, id))
  })

  (line, id, reason) = faults.min() else return
  fail Mistake { line, message: "'{show.mics[id].name}' can't be kept, since {reason}" }
}

fn reason_to_move(show: Show, id: MicId) -> Text? {
  mic = show.mics[id]
  today = mic.today else return "it's new, with no setting for today"
  if show.allows(id, today) { return none }

  setting = frequency.in_mhz(today)
  if mic.tuning.has(today) {
    "{setting} isn't permitted"
  } else {
    "{setting} isn't one of its channels"
  }
}

fn on_line<T>(line: Int, read: fn() -> T fails BadLine) -> T {
  read() catch e { fail Mistake { line, message: e.message } }
}

// Returns none if there's only a comment. One that may be hiding part of the show is refused.
fn parse_line(line: Int, text: Str) -> Entry? {
  if unicode.trim(text).chars.any(is_line_break) {
    fail bad("it has a line break that isn't LF or CR LF")
  }

  (before, after) = text.cut('#')
  comment = after else ""
  content = unicode.trim(before).replace("\t", " ")
  if content.is_empty() { return none }
  if comment.has(':') and not content.has(':') {
    fail bad("'#' starts a comment, so the colon after it doesn't count")
  }

  // "scene Act 1: #3 Dawn: Ann" would be an empty scene. No other kind of line may be empty.
  entry = parse_entry(line, content)
  if entry.keyword == "scene" and comment.get(0) is some('0'..='9') {
    fail bad(
      "'#' starts a comment, so write the number without it, or start the comment with a word"
    )
  }

  if entry.keyword == "scene" and comment.has(':') {
    fail bad("'#' starts a comment, and a scene's comment can't have a colon")
  }

  entry
}

// An editor may start a new line at any of these.
fn is_line_break(c: Char) -> Bool { c is '\n'..='\r' | '\u{85}' | '\u{2028}' | '\u{2029}' }

fn parse_entry(line: Int, content: Str) -> Entry {
  if content.chars.any(c => c.is_unsafe_to_print()) { fail bad("it has a control character") }

  // The last colon counts, since a scene may be called "Act 1: Dawn".
  (head, some(list)) =
    content.cut_last(':') else fail bad("expected a colon, as in 'permit: 863 to 865'")

  (keyword, name) = head.cut(' ')

  // "permit: 606 to 614 except: 608 to 609" would permit just what it means to forbid.
  if keyword.cut(':').0.equals_no_case_ascii("permit") and has_range(head) {
    fail bad("labels can't hold ranges, and a permit's list starts after its last colon")
  }

  items = if list.is_blank() { [] } else { list.split(',').map(item => copy unicode.trim(item)) }
  entry = Entry { line, keyword: keyword.lower_ascii(), name: unicode.trim(name else ""), items }
  if entry.keyword is not "scene" | "keep" and has_comma_between_digits(list) {
    fail bad("write decimals with a point, and put a space after the commas in a list")
  }

  entry
}

// Returns what's between the line's first colon and its last. That's read as part of the name, but
// may have been meant as items, as in "scene Finale: leads: Ann, Bo, chorus: Cas".
fn Entry.between_colons(self) -> List<Text> {
  (_, some(rest)) = @name.cut(':') else return []
  rest.split_in(ascii_set(",;:")).map(part => copy unicode.trim(part))
}

// Says whether a number, with or without its unit, is followed by "to" and a number.
fn has_range(text: Str) -> Bool {
  lower = text.lower_ascii()
  parts = lower.split_text("to").map(part => unicode.trim(part))
  for at in 1..parts.size {
    if ends_with_frequency(parts[at - 1]) and starts_with_number(parts[at]) { return true }
  }

  false
}

fn ends_with_frequency(lower: Str) -> Bool {
  number = lower.strip_suffix("khz") else lower.trim_suffix("mhz")
  unicode.trim(number).trim_suffix(".").bytes.last() is some('0'..='9')
}

fn starts_with_number(text: Str) -> Bool {
  unsigned = text.strip_prefix("+") else text.trim_prefix("-")
  unsigned.trim_prefix(".").get(0) is some('0'..='9')
}

// South Africans often write 863,100 for 863.1, which mustn't be read as the two channels 863
// and 100.
fn has_comma_between_digits(text: [u8]) -> Bool {
  for at in 2..text.size {
    if text[at - 2].is_digit() and text[at - 1] == ',' and text[at].is_digit() { return true }
  }

  false
}

// The show as far as it has been read.
type Draft {
  show: Show = Show { permitted: [], mics: [], scenes: [], distances: Distances.usual() },
  mic_ids: Map<Text, MicId> = Map(),
  mic_lines: List<Int> = [],
  scene_keys: Set<Text> = Set(),
  changed_mixes: List<Mix> = [],
}

fn Draft.add(edit self, entry: Entry) {
  match entry.keyword {
    "permit" => @add_permit(entry)
    "mic" => @add_mic(entry)
    "scene" => @add_scene(entry)
    "distance" => @add_distance(entry)
    "now" => @add_now(entry)
    "keep" => @add_keep(entry)
    else =>
      fail bad("expected permit, mic, scene, distance, now or keep, and not '{entry.keyword}'")
  }
}

// A permit's name is only a label for the file's reader.
fn Draft.add_permit(edit self, entry: Entry) {
  if entry.items.is_empty() { fail bad("expected a range, such as '863 to 865'") }
  for item in entry.items {
    (low, high) = parse_range(item)
    @show.permitted.push(Span { low, high })
  }
}

fn Draft.add_mic(edit self, entry: Entry) {
  if entry.name.is_empty() or entry.name.has(',') or entry.name.has(':') {
    fail bad("a microphone needs a name, with no comma or colon in it")
  }

  key = unicode.name_key(entry.name)
  if @mic_ids.has(key) {
    fail bad("there's already a microphone called '{entry.name}'")
  }

  if entry.items.is_empty() {
    fail bad("expected the channels that '{entry.name}' can tune to")
  }

  tuning = Channels { runs: entry.items.map(item => parse_run(item)) }
  @mic_ids[key] = @show.mics.size
  @mic_lines.push(entry.line)
  @show.mics.push(Mic { name: entry.name, tuning })
}

fn Draft.mic_called(self, name: Str) -> MicId {
  @mic_ids.get(unicode.name_key(name)) else fail bad("no microphone is called '{name}'")
}

fn Draft.add_now(edit self, entry: Entry) {
  id = @mic_called(entry.name)
  edit mic = @show.mics[id]
  if mic.today is not none { fail bad("'{entry.name}' already has a 'now' line") }
  [setting] = entry.items else fail bad("expected one frequency, such as '863.125'")
  mic.today = parse_frequency(setting)
}

fn Draft.add_keep(edit self, entry: Entry) {
  if not entry.name.is_empty() {
    fail bad("a 'keep' line can't have a label before its colon")
  }

  if entry.items.is_empty() { fail bad("expected the microphones to keep") }
  for name in entry.items {
    id = @mic_called(name)
    edit mic = @show.mics[id]
    if mic.is_kept() { fail bad("'{name}' is already kept") }
    mic.keep_line = entry.line
  }
}

fn Draft.add_scene(edit self, entry: Entry) {
  if entry.name.is_empty() { fail bad("a scene needs a name") }
  if not @scene_keys.add(unicode.name_key(entry.name)) {
    fail bad("there's already a scene called '{entry.name}'")
  }

  var live = List<MicId>()
  for name in entry.items {
    mic = @mic_called(name)
    if live.has(mic) { fail bad("'{name}' is in this scene twice") }
    live.push(mic)
  }

  for part in entry.between_colons() {
    if @mic_ids.get(unicode.name_key(part)) is some(mic) and not live.has(mic) {
      fail bad("'{part}' would be left out, since the list starts after the last colon")
    }
  }

  @show.scenes.push(Scene { name: entry.name, live })
}

fn Draft.add_distance(edit self, entry: Entry) {
  formula = entry.name.lower_ascii().replace(" ", "")
  mix = Mix.all.first_where(each => each.formula == formula) else {
    known = Mix.all.map(each => each.formula).join(", ")
    fail bad("expected one of {known}, and not '{entry.name}'")
  }

  if @changed_mixes.has(mix) { fail bad("the distance for {formula} is already given") }
  [amount] = entry.items else fail bad("expected one distance, such as '100 kHz'")
  distance = frequency.read_with_unit(amount)
    else fail bad("expected a distance with its unit, such as '100 kHz', and not '{amount}'")

  @changed_mixes.push(mix)
  @show.distances.set(mix, distance)
}

fn Draft.finish(take self) -> Show {
  if @show.mics.is_empty() { fail missing("mic Thandi: 863 to 865 step 25 kHz") }
  if @show.permitted.is_empty() { fail missing("permit: 863 to 865") }
  if @show.scenes.is_empty() { fail missing("scene Opening: {@show.mics[0].name}") }

  for id, mic in @show.mics {
    if @show.usable_channels(id).is_empty() {
      fail Mistake { line: @mic_lines[id], message: "'{mic.name}' has no permitted channel" }
    }
  }

  take @show
}

fn missing(example: Str) -> Mistake {
  Mistake { line: none, message: "the show needs a line such as '{example}'" }
}

// Reads one channel, or a run such as "606 to 630 step 25 kHz".
fn parse_run(item: Str) -> Run {
  lower = item.lower_ascii()
  (range, some(amount)) = lower.cut_text(" step ") else {
    if lower.contains(" to ") { fail bad("'{item}' needs a step, such as 'step 25 kHz'") }
    return Run.only(parse_frequency(item))
  }

  (first, limit) = parse_range(range)
  hertz = frequency.read_with_unit(amount)
    else fail bad("expected a step with its unit, such as '25 kHz', and not '{amount.trim()}'")

  step = Step.of(hertz) else fail bad("a step can't be 0")
  Run { first, step, limit }
}

fn parse_range(text: Str) -> (Hz, Hz) {
  lower = text.lower_ascii()
  (from, some(to)) =
    lower.cut_text(" to ") else fail bad("expected a range, such as '863 to 865', and not '{text}'")

  (low, high) = (parse_frequency(from), parse_frequency(to))
  if low > high { fail bad("the range '{text}' runs backward") }
  (low, high)
}

fn parse_frequency(text: Str) -> Hz {
  if frequency.read(text) is some(hertz) and hertz > 0 { return hertz }
  fail bad("expected a radio frequency in MHz, such as '863.125', and not '{text.trim()}'")
}
