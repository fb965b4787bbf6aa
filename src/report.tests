import ./show_file
import ./testing/report_check { checked_page }
import ./testing/shows { small_show, theater_show, with_keeps, with_today }

fn report_for(text: Str) -> Text {
  parsed = show_file.parse("permit: 100 to 900\n{text}")
  write(parsed, plan.make(parsed, 100_000, 3))
}

test "a direct clash is listed once" {
  expect report_for("mic A: 606\nmic B: 606.1\nscene S: B, A").contains("""
    1 clash, with frequencies in MHz:
      A (606.000)
        is 100 kHz from B (606.100) and needs 350 kHz, in S
    """)
}

test "a negative sum is written the other way round" {
  expect report_for("mic A: 200\nmic B: 610\nmic C: 210.0125\nscene S: A, B, C").contains("""
      B (610.000) - 2 × A (200.000) = 210.000
        is 12.5 kHz from C (210.0125) and needs 100 kHz, in S
    """)
}

test "a scene with a semicolon isn't taken for two" {
  scenes = "scene Dawn: A\nscene Dusk: B\nscene Dawn; Dusk: A, B\nscene Finale: A, B"
  expect report_for("mic A: 606\nmic B: 606.1\n{scenes}").contains("""
        is 100 kHz from B (606.100) and needs 350 kHz, in:
          Dawn; Dusk
          Finale
    """)
}

test "says which checks are off" {
  expect report_for("mic A: 606\nscene S: A\ndistance 3a-2b: 0 kHz").contains("3a-2b not checked")
}

test "points out a shared channel, and a microphone that's in no scene" {
  text = report_for("mic A: 606\nmic B: 606.2\nmic C: 700\nscene 1: A\nscene 2: B")
  expect text.starts_with("CLEAN")
  expect text.lines().filter(line => line.starts_with("Note")) == [
    "Note: A takes turns on a channel with B. Switch one off before the other goes on.",
    "Note: C is in no scene, so it wasn't checked against anything.",
  ]

  expect not report_for("mic A: 606\nmic B: 606.2\nscene 1: A, B").contains("Note")
}

test "two spares on one channel get no note" {
  text = report_for("mic A: 606, 610\nmic B: 607, 610\nscene 1: A\nscene 2: B")
  expect text.count("610.000") == 2 and not text.contains("Note")
}

test "no spare gets a note if the direct distance is off" {
  text = report_for("mic A: 606, 610\nmic B: 610\nscene 1: A\nscene 2: B\ndistance direct: 0 kHz")
  expect text.count("610.000") == 2 and not text.contains("Note")
}

// Expects the page to be true of the show, and to say just what its plan does.
fn check_page(drawn: Show, work: Size) {
  made = plan.make(drawn, work, 3)
  page = checked_page(drawn, write(drawn, made))
  expect page.settings == made.settings and page.spares == made.spares
  expect page.clashes.size == Set.of(made.clashes.flat_map(in_scene => copy in_scene)).size
  expect page.headline.contains("no clean plan exists") == (made.verdict is :impossible)
  expect page.headline.contains("kept") == (made.verdict is :impossible_as_kept)
  expect page.says_fewest == (made.has_fewest_retunes and drawn.has_today())
  expect page.says_fewest_as_kept == (made.has_fewest_as_kept and drawn.has_today())
}

test "a page is true of its show and plan, with or without retunes and kept packs" (
  seed: Int,
  work: u16,
) {
  plain = each(small_show(seed), theater_show(seed))
  check_page(each(plain, with_today(plain, seed), with_keeps(plain, seed)), work)
}

test "at no effort, every clash is still printed, with sums that add up" (seed: Int) {
  check_page(small_show(seed), 0)
}

test "lists those that are retuned or new, in the show's order and spelling" {
  mics = "mic Dee: 608\nmic Cas: 607.0125\nmic Bo: 606\nscene S: Bo"
  expect report_for("{mics}\nnow BO: 606\nnow CAS: 615").contains("""
    Retunes: 1, the fewest for a clean plan.
      Dee: new, on 608.000
      Cas: 615.000 to 607.0125 (old setting not allowed)

    Scene  Live
    """)
}

test "the generated shows reach every signal, every verdict and clashes in just some scenes" {
  var signals = Set<List<Int>>(), headlines = Set<Text>(), is_partial = false
  for seed in 0..100 {
    drawn = theater_show(seed)
    page = checked_page(drawn, write(drawn, plan.make(drawn, 2000, 3)))
    headlines.add(page.headline)
    for clash in page.clashes {
      signals.add(clash.weights.map(weight => weight.abs()).filter(weight => weight > 0).sorted())
      if 1 < clash.scenes.size < drawn.scenes.size { is_partial = true }
    }
  }

  expect signals.size == 7 and headlines.size == 3 and is_partial
}

test "the generated shows reach spares with a note and spares without" {
  var listed = 0, noted = 0
  for seed in 0..100 {
    drawn = theater_show(seed)
    made = plan.make(drawn, 2000, 3)
    listed += made.spares.sum(offered => offered.size)
    noted += write(drawn, made).count("'s spare ")
  }

  expect 10 < noted < listed - 10
}
