// Writes a plan out for the technician.

import unicode
import ./clashes { Combination }
import ./frequency { in_khz, in_mhz }
import ./mix { Mix }
import ./plan { Plan, Verdict }
import ./sharing
import ./show { MicId, Show }

pub fn write(show: Show, plan: Plan) -> Text {
  sections: List<Text> = [
    headline(plan.verdict),
    settings_table(show, plan),
    scene_table(show, plan),
    clash_list(show, plan),
    reminders(show, plan),
    distance_list(show),
  ]

  sections.filter(each => not each.is_empty()).map(each => "{each.trim_end()}\n").join("\n")
}

table headline(verdict: Verdict) -> Str {
  :clean      => "CLEAN: every checked combination keeps its distance in every scene."
  :impossible => "NOT CLEAN: no clean plan exists with these channels, ranges and scenes."
  :not_found  => "NOT CLEAN: no clean plan was found. A higher --effort might find one."
}

fn settings_table(show: Show, plan: Plan) -> Text {
  var rows: List<List<Text>> = [["Microphone", "Set to (MHz)", "Spares"]]
  for id, mic in show.mics {
    spares = plan.spares[id].map(spare => in_mhz(spare))
    listed: Text = if spares.is_empty() { "-" } else { spares.join("  ") }
    rows.push([mic.name, in_mhz(plan.settings[id]), listed])
  }

  var text = unicode.format_table(rows, [])
  if plan.spares.any(offered => not offered.is_empty()) {
    text.add("A spare is clear only while every other microphone stays on its setting.")
  }

  text
}

fn scene_table(show: Show, plan: Plan) -> Text {
  var rows: List<List<Text>> = [["Scene", "Live", "Result"]]
  for at, scene in show.scenes {
    count = plan.clashes[at].size
    outcome: Text = if count == 0 { "clean" } else { count.with_noun("clash", "clashes") }
    rows.push([scene.name, "{scene.live.size}", outcome])
  }

  unicode.format_table(rows, [:left, :right])
}

// Lists each clash once, with all of its scenes. Direct ones come first, and within a mix the
// closest.
fn clash_list(show: Show, plan: Plan) -> Text {
  var scenes_of = Map<Combination, List<Text>>()
  for at, scene in show.scenes {
    for clash in plan.clashes[at] { scenes_of.get_or_insert(clash, []).push(scene.name) }
  }

  if scenes_of.is_empty() { return "" }
  var entries = scenes_of.entry_list()
  entries.sort_by(entry => (Int(entry.key.mix), entry.key.gap(plan.settings)))

  var text = "{entries.size.with_noun("clash", "clashes")}, with frequencies in MHz:\n"
  for entry in entries {
    clash = entry.key
    (gap, needed) = (in_khz(clash.gap(plan.settings)), in_khz(show.distances.get(clash.mix)))
    text.add("  {equation(show, plan, clash)}\n")
    text.add("    is {gap} kHz from {labeled(show, plan, clash.victim)} and needs {needed} kHz")
    text.add(", in {entry.value.join("; ")}\n")
  }

  text
}

fn equation(show: Show, plan: Plan, clash: Combination) -> Text {
  if clash.mix is :direct { return labeled(show, plan, clash.a) }

  // A negative sum is written the other way round, so that it comes to the ghost's real frequency.
  sum = clash.sum(plan.settings)
  sign = if sum < 0 { -1 } else { 1 }
  terms = [
    (sign * clash.mix.a, clash.a),
    (sign * clash.mix.b, clash.b),
    (sign * clash.mix.c, clash.c),
  ]
    .filter(term => term.0 != 0)
    .sorted_by(term => term.0 < 0)

  var text = ""
  for at, term in terms {
    (weight, mic) = term
    if at > 0 {
      text.add(if weight < 0 { " - " } else { " + " })
    }

    if weight.abs() > 1 { text.add("{weight.abs()} × ") }
    text.add(labeled(show, plan, mic))
  }

  "{text} = {in_mhz(sum.abs())}"
}

fn labeled(show: Show, plan: Plan, mic: MicId) -> Text {
  "{show.mics[mic].name} ({in_mhz(plan.settings[mic])})"
}

// Points out where the plan relies on a microphone being off.
fn reminders(show: Show, plan: Plan) -> Text {
  var text = ""
  for id, mic in show.mics {
    if not show.scenes.any(scene => scene.live.has(id)) {
      text.add("Note: {mic.name} is in no scene, so it wasn't checked against anything.\n")
    }

    names = sharing.sharers(show, plan.settings, id).map(other => copy show.mics[other].name)
    if not names.is_empty() {
      text.add("Note: {mic.name} takes turns on a channel with {names.join(", ")}.")
      text.add(" Switch one off before the other goes on.\n")
    }
  }

  text
}

fn distance_list(show: Show) -> Text {
  each_mix = Mix.all.map(kind => {
    distance = show.distances.get(kind)
    if distance == 0 { "{kind.formula} not checked" } else { "{kind.formula} {in_khz(distance)}" }
  })

  "Distances (kHz): {each_mix.join(", ")}"
}
