import random
import ./testing/shows { theater_show, with_keeps, with_today }

fn page_for(show: Show) -> Text { report.write(show, plan.make(show, 2000, 3)) }

// Some of these look like a row's other cells or a page's other lines, or have unusual widths.
const hard_names: List<Text> = [
  "Ann  606.000",
  "606.000  607.000  -",
  "Lead   vocal  2",
  "中文  1",
  "Chloe\u{308}",
  "👩‍👩‍👧  7",
  "A\u{600}",
  "\u{feff}Bo",
  "\u{301}",
  "-",
  "Microphone  Set to (MHz)  Spares",
  "Scene  Live  Result",
  "A spare is clear only while every other microphone stays on its setting.",
]

test "a page reads back as its names and settings" (seed: Int) {
  var drawn = each(
    theater_show(seed),
    with_today(theater_show(seed), seed),
    with_keeps(theater_show(seed), seed),
  )
  var rng = random.new(seed), names = copy hard_names
  rng.shuffle(edit names)
  for id in drawn.mic_ids() {
    if rng.chance(0.5) { drawn.mics[id].name = names[id] }
  }

  made = plan.make(drawn, 2000, rng.below(4))
  expect parse(report.write(drawn, made))
    == drawn.mic_ids().map(id => Row { name: drawn.mics[id].name, setting: made.settings[id] })
}

// Its page has every part that a page can have.
const duet = """
  permit: 606 to 614
  mic Ann: 606
  mic Bo: 606.1
  mic Cas: 610, 612
  scene Duet: Ann, Bo
  now Ann: 605
  distance 3a: 0 kHz
  """

fn duet_page() -> Text { page_for(show_file.parse(duet)) }

test "a page may have been through an editor" {
  page = duet_page()
  saved = each(
    "\u{feff}{page.replace("\n", "\r\n")}",
    page.replace("\n", "  \n"),
    "\n{page}\n\n",
    "{page.trim_end()}",
  )

  expect parse(saved) == parse(page)
}

test "a page that has lost its start or its end is refused" {
  page = duet_page().trim_end()
  for at in 1..page.size {
    expect parse(page[..at]) fails Mistake { .. }
    expect parse(page[at..]) fails Mistake { .. }
  }
}

test "a page that has lost a part that it needs is refused" {
  var parts = duet_page().split_text("\n\n").map(part => copy part)
  expect parts.size == 7
  parts.remove(each(0, 1, 3, 4, 6))
  expect parse(parts.join("\n\n")) fails Mistake { line: none, .. }
}

test "anything more or less than one page is refused" {
  page = duet_page()
  text = each("", duet, page + page, "{page}\n{page}", "Monday\n{page}", "{page}\nThe end")
  expect parse(text) fails Mistake { line: none, .. }
}

test "a row that can't be read for sure is refused, by its line" {
  row = each(
    "Bo 606.100       -",
    "Bo          606,100       -",
    "Bo          606.100",
    "            606.100       -",
    "Bo\u{1b}          606.100       -",
    "ANN         606.100       -",
  )

  expect parse(duet_page().replace("Bo          606.100       -", row)) fails Mistake {
    line: 5,
    ..,
  }
}

test "names match as in a show, and a now line overrides the page" {
  var read = show_file.parse("{duet}\nmic Zoë: 608")
  apply(
    [
      Row { name: "Zed", setting: 1 },
      Row { name: "ZOE\u{308}", setting: 2 },
      Row { name: "Ann", setting: 3 },
      Row { name: "Zoe", setting: 4 },
      Row { name: "bo", setting: 5 },
    ],
    edit read,
  )

  expect read.mics.map(mic => mic.today) == [605_000_000, 5, none, 2]
  expect read.dropped == ["Zed", "Zoe"]
}
