// Reads today's settings from a page that the program printed earlier.

import unicode
import ./frequency { Hz }
import ./mix { Mix }
import ./plan { Verdict }
import ./report
import ./show { Show }
import ./show_file { Mistake }

pub data Row { name: Text, setting: Hz }

// Gives each microphone the setting in its row, unless a `now` line has given it one.
pub fn apply(rows: [Row], edit show: Show) {
  ids = Map.of(show.mic_ids(), mic => (unicode.name_key(show.mics[mic].name), mic))
  for row in rows {
    if ids.get(unicode.name_key(row.name)) is some(mic) {
      if show.mics[mic].today is none { show.mics[mic].today = row.setting }
    } else {
      show.dropped.push(row.name)
    }
  }
}

// Only the table of settings is used. The rest has to be there too, since a page that was cut short
// would make tuned microphones look new.
pub fn parse(text: Str) -> List<Row> {
  var page = Reader { lines: text.lines().map(line => copy line.trim_end()) }
  page.skip_blank_lines()
  headline = page.next_part()
  verdict = Verdict.all.first_where(each => headline == [report.headline(each)])
    else fail not_whole("a verdict at its start")

  if not page.is_at("Microphone ") { fail not_whole("the table of settings") }
  heading_line = page.at + 1
  rows = parse_table(page.next_part(), heading_line)

  _ = page.skip_part("Retunes: ")
  if not page.skip_part("Scene ") { fail not_whole("the table of scenes") }
  if verdict is not :clean and not is_clash_list(page.next_part()) {
    fail not_whole("the list of clashes")
  }

  _ = page.skip_part("Note: ")
  if not is_distance_list(page.next_part()) or page.at < page.lines.size {
    fail not_whole("a Distances line at its end")
  }

  rows
}

fn not_whole(expected: Str) -> Mistake {
  Mistake { line: none, message: "it isn't one whole page from mics: expected {expected}" }
}

// A page's parts have blank lines between them. `at` is where the next one starts.
type Reader { lines: List<Text>, at: Size = 0 }

fn Reader.skip_blank_lines(edit self) {
  while @at < @lines.size and @lines[@at].is_empty() { @at += 1 }
}

fn Reader.is_at(self, start: Str) -> Bool {
  @lines.get(@at) is some(line) and line.starts_with(start)
}

// Returns no lines once the page has ended.
fn Reader.next_part(edit self) -> List<Text> {
  start = @at
  while @at < @lines.size and not @lines[@at].is_empty() { @at += 1 }
  part = copy @lines[start..@at]
  @skip_blank_lines()
  part
}

// Returns false, and stays where it is, unless the next part begins with `start`.
fn Reader.skip_part(edit self, start: Str) -> Bool { @is_at(start) and not @next_part().is_empty() }

fn is_clash_list(part: [Text]) -> Bool {
  part.size > 1 and part[0].ends_with(", with frequencies in MHz:")
}

fn is_distance_list(part: [Text]) -> Bool {
  [line] = part else return false
  list = line.strip_prefix("Distances (kHz): ") else return false
  items = list.split_text(", ").list()
  items.size == Mix.all.size and Mix.all.all(mix => {
    items[Int(mix)].strip_prefix("{mix.formula} ") is some(amount)
      and (amount == "not checked" or frequency.read_with_unit("{amount} kHz") is not none)
  })
}

fn parse_table(part: [Text], heading_line: Int) -> List<Row> {
  (before, after) = part[0].cut_text("Set to (MHz)")
  lines = part[1..].filter(line => line != report.spare_warning)
  if after is none or lines.is_empty() { fail not_whole("the table of settings") }

  var rows = List<Row>(), keys = Set<Text>()
  for at, text in lines {
    line = heading_line + 1 + at
    row = parse_row(text, before.size) else fail Mistake {
      line,
      message: "expected a name, a setting and spares, each under its heading",
    }

    if not keys.add(unicode.name_key(row.name)) {
      fail Mistake { line, message: "'{row.name}' is on this page twice" }
    }

    rows.push(row)
  }

  rows
}

// A name may have numbers and wide gaps of its own, so only the column says where it ends.
fn parse_row(text: Str, column: Int) -> Row? {
  if text.chars.any(c => c.is_unsafe_to_print()) { return none }

  for at in 3..text.size {
    if not (text.bytes[..at].ends_with("  ") and text[at].is_digit()) { continue }
    name = text[..at].trim_end()
    if name.is_empty() or unicode.display_width(name) + (at - name.size) != column { continue }

    [setting, _, ..] = text[at..].words().list() else return none
    return Row { name, setting: try frequency.read(setting) }
  }

  none
}
