// Writes a plan out for the technician.

import unicode
import ./clashes { Combination }
import ./frequency { Hz, in_khz, in_mhz }
import ./keeping
import ./mix { Mix }
import ./plan { Plan, Verdict }
import ./retunes { Change }
import ./sharing
import ./show { MicId, Show }

pub fn write(show: Show, plan: Plan) -> Text {
  proved require plan.has_the_clashes_of(show)

  sections: List<Text> = [
    headline(plan.verdict),
    settings_table(show, plan),
    retune_list(show, plan),
    scene_table(show, plan),
    clash_list(show, plan),
    reminders(show, plan),
    distance_list(show),
  ]

  sections.filter(each => not each.is_empty()).map(each => "{each.trim_end()}\n").join("\n")
}

pub table headline(verdict: Verdict) -> Str {
  :clean              => "CLEAN: every checked combination keeps its distance in every scene."
  :impossible         => "NOT CLEAN: no clean plan exists with these channels, ranges and scenes."
  :impossible_as_kept => "NOT CLEAN: every plan that leaves the kept packs alone has a clash."
  :not_found          => "NOT CLEAN: no clean plan was found. A higher --effort might find one."
}

pub const spare_warning = "A spare is clear only while every other microphone stays on its setting."

fn settings_table(show: Show, plan: Plan) -> Text {
  heading: List<Text> = ["Microphone", "Set to (MHz)", "Spares"]
  var text = unicode.format_table([heading] + settings_rows(show, plan), [])
  if plan.spares.any(offered => not offered.is_empty()) { text.add(spare_warning) }

  text
}

fn settings_rows(show: Show, plan: Plan) -> List<List<Text>> {
  // Each microphone has a row, with its own name, setting and spares.
  claim result.size == show.mics.size
  claim every id, row in result {
    row.size == 3
      and row[0] == show.mics[id].name
      and row[1] == in_mhz(plan.settings[id])
      and row[2] == spare_list(plan.spares[id])
  }

  var rows = List<List<Text>>()
  for id, mic in show.mics {
    rows.push([mic.name, in_mhz(plan.settings[id]), spare_list(plan.spares[id])])
  }

  rows
}

fn spare_list(spares: [Hz]) -> Text {
  if spares.is_empty() { "-" } else { spares.map(spare => in_mhz(spare)).join("  ") }
}

fn retune_list(show: Show, plan: Plan) -> Text {
  if not show.has_today() { return "" }

  ending = if plan.has_fewest_retunes {
    ", the fewest for a clean plan."
  } else if plan.has_fewest_as_kept {
    ". It can't be fewer without moving a kept pack."
  } else if plan.verdict is :clean {
    ". A higher --effort might find fewer."
  } else {
    "."
  }

  var text = "Retunes: {retunes.count(show, plan.settings)}{ending}\n"
  for change in retunes.changes(show, plan.settings) {
    text.add("  {show.mics[change.mic].name}: {described(show, change)}\n")
  }

  kept = keeping.kept_mics(show).map(mic => copy show.mics[mic].name)
  if not kept.is_empty() { text.add("Kept: {kept.join(", ")}\n") }

  text
}

fn described(show: Show, change: Change) -> Text {
  from = change.from else return "new, on {in_mhz(change.to)}"
  remark = if show.allows(change.mic, from) { "" } else { " (old setting not allowed)" }
  "{in_mhz(from)} to {in_mhz(change.to)}{remark}"
}

fn scene_table(show: Show, plan: Plan) -> Text {
  var rows: List<List<Text>> = [["Scene", "Live", "Result"]]
  for at, scene in show.scenes {
    count = plan.clashes[at].size
    outcome: Text = if count == 0 { "clean" } else { count.with_noun("clash", "clashes") }
    rows.push([scene.name, "{scene.live.size}", outcome])
  }

  unicode.format_table(rows, [:left, :right])
}

fn clash_list(show: Show, plan: Plan) -> Text {
  proved require plan.has_the_clashes_of(show)

  entries = listed_clashes(show, plan)
  if entries.is_empty() { return "" }

  var text = "{entries.size.with_noun("clash", "clashes")}, with frequencies in MHz:\n"
  for entry in entries {
    clash = entry.key
    (gap, needed) = (in_khz(clash.gap(plan.settings)), in_khz(show.distances.get(clash.mix)))
    text.add("  {equation(show, plan, clash)}\n")
    text.add("    is {gap} kHz from {labeled(show, plan, clash.victim)} and needs {needed} kHz")
    text.add(", {scene_list(entry.value.map(at => copy show.scenes[at].name))}\n")
  }

  text
}

// Semicolons go between the names, unless one has its own. Then each gets a line.
fn scene_list(names: [Text]) -> Text {
  if not names.any(name => name.has(';')) { return "in {names.join("; ")}" }
  "in:" + names.map(name => "\n      {name}").join("")
}

// Returns each clash once, with the positions of its scenes. Direct ones come first, and within a
// mix the closest.
fn listed_clashes(show: Show, plan: Plan) -> List<MapEntry<Combination, List<Int>>> {
  proved require plan.has_the_clashes_of(show)

  // Every clash in any scene is listed.
  claim every scene in show.scenes {
    every x: Combination {
      if x.is_among(scene.live) and x.is_clash(plan.settings, show.distances) {
        result.any(entry => entry.key == x)
      }
    }
  }

  // What's listed is a clash, and names just the scenes that have all of its microphones live.
  claim every entry in result {
    not entry.value.is_empty()
      and entry.key.is_clash(plan.settings, show.distances)
      and every at: Int {
        entry.value.has(at)
          == (0 <= at < show.scenes.size and entry.key.is_among(show.scenes[at].live))
      }
  }

  var entries = scenes_by_clash(plan.clashes).entry_list()
  entries.sort_by(entry => (Int(entry.key.mix), entry.key.gap(plan.settings)))
  entries
}

fn scenes_by_clash(in_scenes: [List<Combination>]) -> Map<Combination, List<Int>> {
  claim every _, scenes in result { not scenes.is_empty() }
  claim every x: Combination, at: Int {
    names_scene(result, x, at) == (0 <= at < in_scenes.size and in_scenes[at].has(x))
  }

  var scenes_of = Map<Combination, List<Int>>()
  for scene, found in in_scenes {
    invariant every _, scenes in scenes_of { not scenes.is_empty() }
    invariant every x: Combination, at: Int {
      names_scene(scenes_of, x, at) == (0 <= at < scene and in_scenes[at].has(x))
    }

    for done, clash in found {
      invariant every _, scenes in scenes_of { not scenes.is_empty() }
      invariant every x: Combination, at: Int {
        names_scene(scenes_of, x, at)
          == ((0 <= at < scene and in_scenes[at].has(x)) or (at == scene and found[..done].has(x)))
      }

      scenes_of.get_or_insert(clash, []).push(scene)
    }
  }

  scenes_of
}

spec fn names_scene(scenes_of: Map<Combination, List<Int>>, x: Combination, at: Int) -> Bool {
  scenes_of.get(x) is some(scenes) and scenes.has(at)
}

fn equation(show: Show, plan: Plan, clash: Combination) -> Text {
  if clash.mix is :direct { return labeled(show, plan, clash.a) }

  var text = ""
  for at, term in terms_of(clash, plan.settings) {
    (weight, mic) = term
    if at > 0 {
      text.add(if weight < 0 { " - " } else { " + " })
    }

    if weight.abs() > 1 { text.add("{weight.abs()} × ") }
    text.add(labeled(show, plan, mic))
  }

  "{text} = {in_mhz(clash.sum(plan.settings).abs())}"
}

// Returns each source with its weight, in the order that they're written.
fn terms_of(clash: Combination, settings: [Hz]) -> List<(Int, MicId)> {
  // The terms name only the clash's own sources, and add up to the ghost's frequency.
  claim every term in result { term.1 == clash.a or term.1 == clash.b or term.1 == clash.c }
  claim result.sum(term => term.0 * settings[term.1]) == clash.sum(settings).abs()

  // The first is written with no sign, so it mustn't need one.
  claim not result.is_empty() and result[0].0 > 0

  // A negative sum is written the other way round, so that it comes to the ghost's real frequency.
  sign = if clash.sum(settings) < 0 { -1 } else { 1 }
  terms: List<(Int, MicId)> = [
    (sign * clash.mix.a, clash.a),
    (sign * clash.mix.b, clash.b),
    (sign * clash.mix.c, clash.c),
  ]

  terms.filter(term => term.0 > 0) + terms.filter(term => term.0 < 0)
}

fn labeled(show: Show, plan: Plan, mic: MicId) -> Text {
  "{show.mics[mic].name} ({in_mhz(plan.settings[mic])})"
}

// Points out where the plan relies on a microphone being off.
fn reminders(show: Show, plan: Plan) -> Text {
  var text = ""
  for name in show.dropped {
    text.add("Note: {name} is no longer in the show. Keep it switched off.\n")
  }

  for id, mic in show.mics {
    if not show.scenes.any(scene => scene.live.has(id)) {
      text.add("Note: {mic.name} is in no scene, so it wasn't checked against anything.\n")
    }

    others = sharing.sharers(show, plan.settings, id)
    if not others.is_empty() { text.add(sharing_note(show, mic.name, others)) }
  }

  for each in sharing.shared_spares(show, plan.settings, plan.spares) {
    subject = "{show.mics[each.mic].name}'s spare {in_mhz(each.spare)}"
    text.add(sharing_note(show, subject, each.others))
  }

  text
}

fn sharing_note(show: Show, subject: Str, others: [MicId]) -> Text {
  names = others.map(other => copy show.mics[other].name).join(", ")
  "Note: {subject} takes turns on a channel with {names}. Switch one off before the other goes on.\n"
}

fn distance_list(show: Show) -> Text {
  each_mix = Mix.all.map(kind => {
    distance = show.distances.get(kind)
    if distance == 0 { "{kind.formula} not checked" } else { "{kind.formula} {in_khz(distance)}" }
  })

  "Distances (kHz): {each_mix.join(", ")}"
}
