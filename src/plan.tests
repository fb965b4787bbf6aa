import ./channels { Run }
import ./frequency { Span }
import ./show_file
import ./testing/model {
  model_channels, model_clashes, model_fewest_as_kept, model_fewest_retunes, model_free_channels,
  model_group, model_harm, model_has_clean_plan, model_has_needless_retune, model_is_cramped,
  model_leaves_kept_alone, model_plans, model_retunes, model_unstuck_clashes, with_only,
}
import ./testing/shows {
  Spacing, divided_show, finale_of, small_show, theater_show, tightly_packed_show, with_keeps,
  with_stuck_pair, with_today,
}

const even_trio = "permit: 600 to 700\nmic A: 606\nmic B: 607\nmic C: 608\n"

const kept_pair = """
  permit: 173.8 to 175
  mic Ann: 174.1, 175
  mic Bo: 174.4, 175
  now Ann: 174.1
  now Bo: 174.4
  keep: Ann, Bo
  scene Duet: Ann, Bo
  """

const one_channel_pair = "permit: 173.8 to 175\nmic Ann: 174.1\nmic Bo: 174.4\nscene Duet: Ann, Bo"

// Each pair clashes today, and one retune mends it. In a plan from scratch, both would move.
// The host makes them all one group.
fn clashing_pairs(count: Size) -> Text {
  pairs = List.filled_by(count, id => {
    mics = "mic A{id}: 601, 605, 609\nmic B{id}: 605, 609, 601"
    scenes = "scene S{id}: A{id}, B{id}\nscene T{id}: A{id}, Host"
    "{mics}\n{scenes}\nnow A{id}: 609\nnow B{id}: 609"
  })

  "permit: 600 to 700\n{pairs.join("\n")}\nmic Host: 650"
}

fn verdict_for(text: Str) -> Verdict { make(show_file.parse(text), 100_000, 3).verdict }

fn has_direct_clash(show: Show, work: Size) -> Bool {
  make(show, work, 0).clashes.any(in_scene => in_scene.any(clash => clash.mix is :direct))
}

// Verdicts

test "three microphones that meet only in pairs don't clash" {
  expect verdict_for("{even_trio}scene 1: A, B\nscene 2: B, C\nscene 3: A, C") == :clean
  expect verdict_for("{even_trio}scene 1: A, B, C") == :impossible
}

test "microphones that never meet can share their only channel" {
  expect verdict_for("permit: 600 to 700\nmic A: 606\nmic B: 606\nscene 1: A\nscene 2: B") == :clean
}

test "whatever the effort, the plan agrees with the model" (seed: Int, work: u16) {
  small = small_show(seed)
  plan = make(small, work, 3)
  for mic, setting in plan.settings { expect model_channels(small, mic).has(setting) }
  expect (plan.verdict is :clean) == model_clashes(small, plan.settings).is_empty()
  if plan.verdict is :impossible { expect not model_has_clean_plan(small) }
  for in_scene in plan.clashes { expect Set.of(in_scene).size == in_scene.size }
}

test "whatever the effort, a scene with no room for two or three has no clean plan" (
  seed: Int,
  direct: Spacing,
  work: u8,
) {
  var small = small_show(seed)
  small.distances.set(:direct, direct)
  verdict = make(small, work, 0).verdict
  if model_is_cramped(small) { expect verdict == :impossible }
  if verdict is :impossible { expect not model_has_clean_plan(small) }
}

// Permits

test "a range that two permits cover is searched once" {
  finale = finale_of(5, "600 to 700 step 1 MHz")
  second = each("", "permit Venue: 600 to 610")
  crowded = show_file.parse("permit: 600 to 610\n{second}\n{finale}")
  expect make(crowded, 5_000_000, 0).verdict == :impossible
}

test "the plan is the same however the permits are ordered, cut or repeated" (
  seed: Int,
  work: u16,
) {
  small = small_show(seed)
  halves = small.permitted.flat_map(range => {
    middle = (range.low + range.high) / 2
    parts: List<Span> = [
      Span { ..range, high: middle },
      Span { ..range, low: min(middle + 1, range.high) },
    ]
    parts
  })

  permitted = each(small.permitted.reversed(), halves, halves + small.permitted)
  expect make(Show { ..small, permitted }, work, 3) == make(small, work, 3)
}

// Harm

test "five borrowed units that can be kept apart are" {
  borrowed = show_file.parse("""
    permit: 863 to 865
    mic A: 863.8, 864.7
    mic B: 863 to 870 step 125 kHz
    mic C: 864, 864.1, 864.6, 864.7
    mic D: 863, 863.3, 864.2
    mic E: 863.1, 863.5, 864.5
    scene One: C, D, E, A
    scene Two: D, B
    scene Three: A, E, D, C, B
    """)

  expect not has_direct_clash(borrowed, 1_000_000_000)
}

test "a small show gets no direct clash if it can do without" (seed: Int) {
  expect not has_direct_clash(tightly_packed_show(seed), 200_000)
}

test "a low effort still avoids a direct clash" {
  expect not has_direct_clash(tightly_packed_show(each(-25, 513)), each(0, 200_000))
}

test "two slight direct clashes are less harm than one bad one" {
  trio = show_file.parse("""
    permit: 600 to 700
    mic A: 606
    mic B: 606.6
    mic X: 606, 606.3
    scene One: A, X
    scene Two: B, X
    now A: 606
    now B: 606.6
    now X: 606
    """)

  expect make(trio, each(0, 100_000), 0).settings[2] == 606_300_000
}

test "a plan that's given back never gets more harmful" (seed: Int, work: u16) {
  var drawn = each(small_show(seed), theater_show(seed))
  first = make(drawn, work, 0).settings
  for mic, setting in first { drawn.mics[mic].today = setting }
  expect model_harm(drawn, make(drawn, work, 0).settings) <= model_harm(drawn, first)
}

test "with no clean plan, several move at once to lessen the harm, and the rest stay" {
  stuck = show_file.parse("""
    {clashing_pairs(2)}
    mic X: 620
    mic Y: 620.1
    mic P: 630
    mic Q: 630, 631
    mic R: 631, 632
    scene Hopeless: X, Y
    scene One: P, Q
    scene Two: Q, R
    now X: 620
    now Y: 620.1
    now P: 630
    now Q: 630
    now R: 631
    """)

  plan = make(stuck, 200_000, 0)
  expect plan.verdict is :impossible
  expect model_harm(stuck, plan.settings) == (2, 1) and model_retunes(stuck, plan.settings) == 4
}

// Retunes

test "whatever the effort, retunes are only called the fewest if they are" (seed: Int, work: u8) {
  small = with_today(small_show(seed), seed)
  plan = make(small, 10 * Int(work), 0)
  least = model_fewest_retunes(small)
  expect (plan.verdict is :clean) == model_clashes(small, plan.settings).is_empty()
  if plan.has_fewest_retunes { expect least == model_retunes(small, plan.settings) }
  if plan.verdict is :impossible { expect least is none }
}

test "the default effort finds a small show's fewest retunes, and says so" (seed: Int) {
  small = with_today(small_show(seed), seed)
  if model_fewest_retunes(small) is some(least) {
    plan = make(small, 1_000_000_000, 0)
    expect plan.has_fewest_retunes and model_retunes(small, plan.settings) == least
  }
}

test "any effort finds the fewest retunes if only one microphone has to be set" (
  seed: Int,
  place: Size,
) {
  var drawn = each(small_show(seed), theater_show(seed))
  first = make(drawn, 20_000, 0)
  if first.verdict is not :clean { return }

  for mic, setting in first.settings { drawn.mics[mic].today = setting }
  expect make(drawn, each(0, 20_000), 0).settings == first.settings

  odd = place % drawn.mics.size
  for today in model_channels(drawn, odd) + [1] {
    drawn.mics[odd].today = today
    var unchanged = copy first.settings
    unchanged[odd] = today
    can_stay = model_channels(drawn, odd).has(today) and model_clashes(drawn, unchanged).is_empty()
    plan = make(drawn, 0, 0)
    expect plan.has_fewest_retunes
    expect model_retunes(drawn, plan.settings) == if can_stay { 0 } else { 1 }
  }

  drawn.mics[odd].today = none
  plan = make(drawn, 0, 0)
  expect plan.has_fewest_retunes and model_retunes(drawn, plan.settings) == 0
}

test "too many retunes to try them all are still kept few, and not called the fewest" {
  pairs = show_file.parse(clashing_pairs(20))
  plan = make(pairs, each(0, 200_000), 0)
  expect plan.verdict is :clean and not plan.has_fewest_retunes
  expect model_retunes(pairs, plan.settings) == 20
}

test "today's settings never make a plan worse, and no retune is needless" (seed: Int, work: u16) {
  without = each(small_show(seed), theater_show(seed), divided_show(seed))
  drawn = with_today(without, seed)
  if not drawn.has_today() { return }

  (plan, fresh) = (make(drawn, work, 3), make(without, work, 0))
  harm_done = model_harm(drawn, plan.settings)
  expect harm_done <= model_harm(drawn, fresh.settings)
  if fresh.verdict is not :not_found { expect plan.verdict == fresh.verdict }
  expect not model_has_needless_retune(drawn, plan.settings)

  today = drawn.mics.filter_map(mic => mic.today)
  if today.size == drawn.mics.size
      and drawn.mic_ids().all(mic => model_channels(drawn, mic).has(today[mic])) {
    expect harm_done <= model_harm(drawn, today)
  }

  // A spare has no clash, so one that's in a clash would be better off there.
  for mics in model_clashes(drawn, plan.settings) {
    expect mics.all(mic => plan.spares[mic].is_empty())
  }
}

// Kept microphones

test "whatever the effort, kept microphones stay, and what's said of other plans is true" (
  seed: Int,
  work: u8,
) {
  small = with_keeps(small_show(seed), seed)
  plan = make(small, 10 * Int(work), 0)
  count = model_retunes(small, plan.settings)
  expect model_leaves_kept_alone(small, plan.settings)
  if plan.has_fewest_retunes { expect model_fewest_retunes(small) == count }
  if plan.has_fewest_as_kept { expect model_fewest_as_kept(small) == count }
  if plan.verdict is :impossible { expect not model_has_clean_plan(small) }
  if plan.verdict is :impossible_as_kept { expect model_fewest_as_kept(small) is none }
  if model_is_cramped(small) { expect plan.verdict == :impossible }
}

test "the default effort finds out just what keeping costs a small show" (seed: Int) {
  small = with_keeps(small_show(seed), seed)
  plan = make(small, 1_000_000_000, 0)
  if model_fewest_as_kept(small) is some(least) {
    expect plan.has_fewest_as_kept and model_retunes(small, plan.settings) == least
    expect plan.has_fewest_retunes == (model_fewest_retunes(small) == least)
  } else {
    expect plan.verdict
      == if model_has_clean_plan(small) { :impossible_as_kept } else { :impossible }
  }
}

test "the others are planned around the kept ones, which still get spares" (seed: Int, work: u16) {
  drawn = with_keeps(each(small_show(seed), theater_show(seed)), seed)
  if not drawn.has_today() { return }

  plan = make(drawn, work, 3)
  expect not model_has_needless_retune(drawn, plan.settings)
  if drawn.unchanged_plan() is some(today) {
    expect model_harm(drawn, plan.settings) <= model_harm(drawn, today)
  }

  for mics in model_clashes(drawn, plan.settings) {
    expect mics.all(mic => drawn.mics[mic].is_kept() or plan.spares[mic].is_empty())
  }

  spacing = max(drawn.distances.get(:direct), 1)
  for mic, setting in plan.settings {
    free = model_free_channels(drawn, plan.settings, mic)
    expect plan.spares[mic].is_empty() == free.all(channel => (channel - setting).abs() < spacing)
  }
}

test "no work goes on trying to move the kept ones" {
  names = List.filled_by(20, id => "A{id}").join(", ")
  pairs = show_file.parse("{clashing_pairs(20)}\nkeep: {names}")
  expect make(pairs, 200_000, 0).has_fewest_as_kept
}

test "keeping a pack is never more harmful than giving it only that channel" (
  seed: Int,
  work: u16,
) {
  kept = with_keeps(each(small_show(seed), theater_show(seed), tightly_packed_show(seed)), seed)
  var narrowed = copy kept
  (has_own_today, have_others_today) = (each(false, true), each(false, true))
  for edit mic in narrowed.mics {
    has_today = if mic.is_kept() { has_own_today } else { have_others_today }
    if mic.is_kept() and mic.today is some(today) { mic.tuning.runs = [Run.only(today)] }
    if not has_today { mic.today = none }
    mic.keep_line = none
  }

  expect model_harm(kept, make(kept, work, 0).settings)
    <= model_harm(narrowed, make(narrowed, work, 0).settings)
}

// Clashes among packs that can't move

test "eight that just fit have no direct clash beside a pair that's stuck with one" {
  (guests, pair) = (each("", ", Ann, Bo"), each(kept_pair, one_channel_pair))
  full = show_file.parse("permit: 606 to 608.45\n{finale_of(8)}{guests}\n{pair}")
  expect model_harm(full, make(full, 1_000_000, 0).settings).0 == 1
}

test "twelve that need two retunes still need two beside a pair that's stuck" {
  today = "606 606.35 606.8 607.35 607.75 608.25 608.85 610.65 611.5 612.2 613.35 614.65"
  var text = "permit: 606 to 607.45, 608.05 to 616\n{finale_of(12)}\n{kept_pair}"
  for at, setting in today.words().list() { text.add("\nnow M{at + 1}: {setting}") }

  twelve = show_file.parse(text)
  settings = make(twelve, 1_000_000_000, 0).settings
  expect model_harm(twelve, settings) == (1, 1) and model_retunes(twelve, settings) == 2
}

test "a clash among packs that can't move changes nobody else's setting" (seed: Int, work: u16) {
  var drawn = each(theater_show(seed), tightly_packed_show(seed))
  if each(false, true) { drawn = with_keeps(drawn, seed) }

  // The pair is so far above the others that only a+b-c could bring it near them.
  far = 100_000_000_000
  drawn.distances.set(:two_minus_one, 0)
  (clashing, are_kept) = (each(far + 1, 3 * far), each(false, true))
  stuck = make(with_stuck_pair(drawn, [far, clashing], are_kept), work, 0)
  clear = make(with_stuck_pair(drawn, [far, clashing + 1_000_000], are_kept), work, 0)
  expect stuck.settings[..drawn.mics.size] == clear.settings[..drawn.mics.size]
}

test "a small show gets only the clashes that it's stuck with if it can, by the fewest retunes" (
  seed: Int,
) {
  small = each(small_show(seed), with_keeps(small_show(seed), seed))
  plans = model_plans(small).filter(plan => {
    model_leaves_kept_alone(small, plan) and model_unstuck_clashes(small, plan).is_empty()
  })

  best = plans.min_by(plan => model_retunes(small, plan)) else return
  found = make(small, 1_000_000_000, 0).settings
  expect model_harm(small, found) == model_harm(small, best)
  expect model_retunes(small, found) == model_retunes(small, best)
}

// Groups

test "packs that are idle, or only have solos, don't cost the others their clean plan" {
  var text = """
    permit: 863 to 865, 173.8 to 175
    mic Ann: 863 to 865 step 25 kHz
    mic Bo: 863 to 865 step 25 kHz
    mic Cas: 863.3, 864.35, 864.6, 864.9
    mic Dee: 863 to 865 step 25 kHz
    mic Eve: 863 to 865 step 25 kHz
    mic Fay: 863 to 865 step 25 kHz
    mic Gus: 863 to 865 step 25 kHz
    scene One: Cas, Fay, Gus
    scene Two: Ann, Bo, Cas, Eve, Fay
    scene Three: Bo, Dee, Eve, Fay, Gus
    scene Four: Ann, Cas, Dee, Eve
    """

  has_solos = each(false, true)
  for id in 1..=5 {
    text.add("\nmic V{id}: 173.8, 174.1, 174.5, 175")
    if has_solos { text.add("\nscene Solo {id}: V{id}") }
  }

  expect make(show_file.parse(text), 100_000_000, 0).verdict == :clean
}

test "each group comes out as well as in a show of its own" (seed: Int, work: u16) {
  plain = each(small_show(seed), divided_show(seed))
  drawn = each(plain, with_today(plain, seed), with_keeps(plain, seed))
  whole = make(drawn, work, 0)
  var are_all_fewest = true
  for group in Set.of(drawn.mic_ids().map(mic => model_group(drawn, mic))) {
    own = with_only(drawn, group)
    (alone, together) = (make(own, work, 0), group.map(mic => whole.settings[mic]))
    in_whole = (model_harm(own, together), model_retunes(own, together))
    in_own = (model_harm(own, alone.settings), model_retunes(own, alone.settings))
    expect in_whole <= in_own

    // Nor is it luckier, or adding still more microphones could take that away.
    if own.has_today() == drawn.has_today() { expect in_whole == in_own }

    if alone.verdict is :impossible { expect whole.verdict == :impossible }
    if not alone.has_fewest_retunes { are_all_fewest = false }
  }

  if are_all_fewest { expect whole.has_fewest_retunes }
}

// Shared channels

test "one that's set anyway gets a channel of its own" {
  solos = show_file.parse("""
    permit: 600 to 700
    mic A: 606, 620
    mic B: 606, 607
    mic C: 606, 608
    scene 1: A
    scene 2: B
    scene 3: C
    now A: 606
    now B: 599
    """)

  expect make(solos, 100_000, 0).settings == [606_000_000, 607_000_000, 608_000_000]
}

test "a clean plan shares a channel only if there's no free one, even across groups" (seed: Int) {
  drawn = divided_show(seed)
  plan = make(drawn, 20_000, 0)
  if plan.verdict is not :clean { return }

  direct = drawn.distances.get(:direct)
  for mic, setting in plan.settings {
    others = plan.settings[..mic] + plan.settings[mic + 1..]
    own = model_free_channels(drawn, plan.settings, mic)
      .filter(channel => { others.all(other => (other - channel).abs() >= direct) })

    expect own.is_empty() or own.has(setting)
  }
}
