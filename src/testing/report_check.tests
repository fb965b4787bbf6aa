// Reads a printed page as the technician does, and holds it against the show alone. Nothing here
// uses the program's plan, its table of mixes or its reading of numbers.

import ../frequency { Hz }
import ../mix { Mix }
import ../show { MicId, Show }
import ./model { model_channels, model_clashes, model_leaves_kept_alone }

pub data Page {
  headline: Text,
  settings: List<Hz>,
  spares: List<List<Hz>>,
  clashes: List<Clash>,
  says_fewest: Bool,
  says_fewest_as_kept: Bool,
}

// `weights` has one for each microphone, and `scenes` has their names.
pub data Clash { weights: List<Int>, victim: MicId, needed: Int, scenes: List<Text> }

// Expects all that the page says to be true of `show`, and no clash to be left out.
pub fn checked_page(show: Show, text: Str) -> Page {
  var sections = text.trim_end().split_text("\n\n").map(section => section.lines())
  rows = sections[1][1..].filter(line => not line.starts_with("A spare is")).map(row => cells(row))
  expect rows.map(row => copy row[0]) == show.mics.map(mic => copy mic.name)
  settings = rows.map(row => Hz(hertz(row[1], 6)))
  spares = rows.map(row => row[2..].filter(cell => cell != "-").map(cell => Hz(hertz(cell, 6))))
  check_channels(show, settings, spares)

  var says_fewest = false, says_fewest_as_kept = false
  if show.mics.any(mic => mic.today is not none) or not show.dropped.is_empty() {
    paragraph = sections.remove(2)
    (says_fewest, says_fewest_as_kept) =
      check_retunes(show, settings, paragraph, text.starts_with("CLEAN"))
  }

  var clashes = List<Clash>()
  if sections[3][0].ends_with("with frequencies in MHz:") {
    var entries = List<List<Text>>()
    for line in sections[3][1..] {
      if line.starts_with("    ") {
        entries[entries.size - 1].push(line)
      } else {
        entries.push([line])
      }
    }

    clashes = entries.map(lines => read_clash(show, settings, lines[0], lines[1..].join("\n")))
    expect sections[3][0].starts_with("{clashes.size.with_commas()} clash")
  }

  expected = expected_clashes(show, settings)
  expect clashes.size == expected.size and Set.of(clashes) == Set.of(expected)
  expect sections[2][1..].map(row => cells(row)) == expected_scene_rows(show, expected)

  notes = text.lines().filter(line => line.starts_with("Note: ")).map(line => copy line)
  expect notes == expected_notes(show, settings) + expected_spare_notes(show, settings, rows)
  check_distances(show, sections[sections.size - 1].join("\n"))

  headline = sections[0].join("\n")
  expect headline.starts_with(if expected.is_empty() { "CLEAN:" } else { "NOT CLEAN:" })
  Page { headline, settings, spares, clashes, says_fewest, says_fewest_as_kept }
}

// Returns whether the paragraph calls its retunes the fewest of all, and the fewest as kept.
fn check_retunes(show: Show, settings: [Hz], paragraph: [Str], is_clean: Bool) -> (Bool, Bool) {
  var count = 0, moves_an_allowed_one = false, expected = List<Text>()
  for id, mic in show.mics {
    if mic.today is some(today) {
      if today == settings[id] { continue }
      is_allowed = model_channels(show, id).has(today)
      remark = if is_allowed { "" } else { " (old setting not allowed)" }
      expected.push("  {mic.name}: {megahertz(today)} to {megahertz(settings[id])}{remark}")
      count += 1
      if is_allowed { moves_an_allowed_one = true }
    } else {
      expected.push("  {mic.name}: new, on {megahertz(settings[id])}")
    }
  }

  kept = show.mics.filter(mic => mic.keep_line is not none).map(mic => copy mic.name)
  if not kept.is_empty() { expected.push("Kept: {kept.join(", ")}") }
  expect model_leaves_kept_alone(show, settings)

  expect paragraph[1..].map(line => copy line) == expected
  if not is_clean {
    expect paragraph[0] == "Retunes: {count}."
    return (false, false)
  }

  if paragraph[0] == "Retunes: {count}, the fewest for a clean plan." { return (true, true) }
  if paragraph[0] == "Retunes: {count}. It can't be fewer without moving a kept pack." {
    expect moves_an_allowed_one and not kept.is_empty()
    return (false, true)
  }

  expect paragraph[0] == "Retunes: {count}. A higher --effort might find fewer."
  expect moves_an_allowed_one
  (false, false)
}

fn megahertz(hertz: Int) -> Text {
  var text = "{hertz / 1_000_000}.{(hertz % 1_000_000).zero_pad(6)}"
  for _ in 0..3 {
    if text.ends_with("0") { _ = text.pop() }
  }

  text
}

fn check_channels(show: Show, settings: [Hz], spares: [List<Hz>]) {
  for mic, setting in settings {
    expect ([setting] + spares[mic]).all(channel => model_channels(show, mic).has(channel))
    for spare in spares[mic] {
      var moved = copy settings
      moved[mic] = spare
      expect not model_clashes(show, moved).any(clash => clash.has(mic))
    }
  }
}

fn cells(row: Str) -> List<Text> {
  row.split_text("  ").map(cell => copy cell.trim()).filter(cell => not cell.is_empty())
}

// Reads a number whose unit is 10^places Hz.
fn hertz(number: Str, places: Int) -> Int {
  (whole, fraction) = number.cut('.')
  "{whole}{(fraction else "").pad_end(places, '0')}".to_int() else panic("expected a number")
}

fn split_at(text: Str, separator: Str) -> (Str, Str) {
  (before, some(after)) = text.cut_text(separator) else panic("expected '{separator}' in '{text}'")
  (before, after)
}

// Reads "Ann (606.000)", and expects the frequency to be the one in Ann's row.
fn read_mic(show: Show, settings: [Hz], label: Str) -> MicId {
  (name, some(number)) = label.cut_last('(') else panic("expected a frequency")
  mic = show.mics.find_where(each => "{each.name} " == name) else panic("expected a name")
  expect hertz(number.trim_suffix(")"), 6) == settings[mic]
  mic
}

// Works the equation out from its text, as a reader with a calculator would.
fn read_clash(show: Show, settings: [Hz], equation: Str, outcome: Str) -> Clash {
  (terms, total) = equation.trim().cut_text(" = ")
  var weights = List.filled(settings.size, 0), signal = 0
  for term in terms.replace(" - ", " + -").split_text(" + ") {
    (times, label) = if term.contains(" × ") {
      split_at(term, " × ")
    } else if term.starts_with("-") {
      ("-1", term[1..])
    } else {
      ("1", term)
    }

    weight = times.to_int() else panic("expected a weight")
    mic = read_mic(show, settings, label)
    expect weights[mic] == 0
    weights[mic] = weight
    signal += weight * settings[mic]
  }

  if total is some(printed) {
    expect hertz(printed, 6) == signal and signal >= 0
  } else {
    expect weights.sum(weight => weight.abs()) == 1
  }

  (gap, from) = split_at(outcome.trim_prefix("    is "), " kHz from ")
  (label, needs) = split_at(from, " and needs ")
  (needed, scenes) = split_at(needs, " kHz, in")
  victim = read_mic(show, settings, label)
  expect hertz(gap, 3) == (signal - settings[victim]).abs()
  in_one_form(Clash { weights, victim, needed: hertz(needed, 3), scenes: read_scenes(scenes) })
}

fn read_scenes(text: Str) -> List<Text> {
  if text.strip_prefix(":\n") is some(lines) { return lines.lines().map(name => copy name.trim()) }
  text.trim_prefix(" ").split_text("; ").map(name => copy name)
}

// An equation means the same with every sign flipped, and a direct clash with its roles swapped.
fn in_one_form(take clash: Clash) -> Clash {
  first = clash.weights.find_where(weight => weight != 0) else panic("there's a source")
  if clash.weights[first] < 0 { clash.weights = clash.weights.map(weight => -weight) }
  if clash.weights.sum(weight => weight.abs()) == 1 and clash.victim < first {
    clash.weights.swap(first, clash.victim)
    clash.victim = first
  }

  clash
}

const signals: List<(Text, Mix, List<Int>)> = [
  ("direct", :direct, [1]),
  ("2a-b", :twice_minus_one, [2, -1]),
  ("a+b-c", :two_minus_one, [1, 1, -1]),
  ("3a-2b", :fifth_order, [3, -2]),
  ("a-b", :difference, [1, -1]),
  ("2a", :double, [2]),
  ("3a", :triple, [3]),
]

// Tries every signal on every victim, and names the scenes that have all of their microphones live.
fn expected_clashes(show: Show, settings: [Hz]) -> List<Clash> {
  var found = List<Clash>()
  for (_, kind, factors) in signals {
    needed = show.distances.get(kind)
    for mics in arrangements(factors.size + 1, settings.size) {
      victim = mics[factors.size]
      var signal = 0
      for at, factor in factors { signal += factor * settings[mics[at]] }
      if (signal.abs() - settings[victim]).abs() >= needed { continue }

      var weights = List.filled(settings.size, 0)
      for at, factor in factors { weights[mics[at]] = factor }
      scenes = show.scenes
        .filter(scene => mics.all(mic => scene.live.has(mic)))
        .map(scene => copy scene.name)
      if not scenes.is_empty() {
        found.push_unique(in_one_form(Clash { weights, victim, needed, scenes }))
      }
    }
  }

  found
}

// Returns every list of `size` different microphones.
fn arrangements(size: Int, mic_count: Size) -> List<List<MicId>> {
  everyone: List<MicId> = List.filled_by(mic_count, mic => mic)
  var all: List<List<MicId>> = [[]]
  for _ in 0..size {
    all = all.flat_map(
      start => everyone.filter(mic => not start.has(mic)).map(mic => start + [mic])
    )
  }

  all
}

fn expected_scene_rows(show: Show, clashes: [Clash]) -> List<List<Text>> {
  show.scenes.map(scene => {
    count = clashes.count(clash => clash.scenes.has(scene.name))
    outcome: Text = if count == 0 { "clean" } else { count.with_noun("clash", "clashes") }
    [scene.name, "{scene.live.size}", outcome]
  })
}

fn expected_notes(show: Show, settings: [Hz]) -> List<Text> {
  var notes =
    show.dropped.map(name => "Note: {name} is no longer in the show. Keep it switched off.")
  for id, mic in show.mics {
    its_scenes = show.scenes.filter(scene => scene.live.has(id))
    if its_scenes.is_empty() {
      notes.push("Note: {mic.name} is in no scene, so it wasn't checked against anything.")
    }

    var names = List<Text>()
    for other in id + 1..show.mics.size {
      is_close = (settings[other] - settings[id]).abs() < show.distances.get(:direct)
      if is_close and not its_scenes.any(scene => scene.live.has(other)) {
        names.push(show.mics[other].name)
      }
    }

    if not names.is_empty() {
      advice = "Switch one off before the other goes on."
      notes.push("Note: {mic.name} takes turns on a channel with {names.join(", ")}. {advice}")
    }
  }

  notes
}

// Goes by the spares as they're printed in each microphone's row.
fn expected_spare_notes(show: Show, settings: [Hz], rows: [List<Text>]) -> List<Text> {
  var notes = List<Text>()
  for id, row in rows {
    for spare in row[2..].filter(cell => cell != "-") {
      var names = List<Text>()
      for other, setting in settings {
        is_close = (setting - hertz(spare, 6)).abs() < show.distances.get(:direct)
        if is_close and other != id { names.push(show.mics[other].name) }
      }

      if not names.is_empty() {
        turns = "takes turns on a channel with {names.join(", ")}"
        notes.push(
          "Note: {row[0]}'s spare {spare} {turns}. Switch one off before the other goes on."
        )
      }
    }
  }

  notes
}

fn check_distances(show: Show, line: Str) {
  printed = line.trim_prefix("Distances (kHz): ").split_text(", ").map(item => {
    (formula, amount) = split_at(item, " ")
    (copy formula, if amount == "not checked" { 0 } else { hertz(amount, 3) })
  })

  expect printed
    == signals.map(((formula, kind, _)) => (copy formula, Int(show.distances.get(kind))))
}
