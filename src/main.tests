// Runs the whole command. The rest of those tests are in command/, by subject.

import server/scenarios { run_command, write_file }
import ./testing/report_check { checked_page }
import ./testing/shows { theater_show }
import ./testing/typist { typed }

pub fn with_tool(scene: fn()) { scenarios.run(main, autostart: false, scene) }

const example: [u8] = embed "../examples/musical.show"
const first_show: [u8] = embed "../examples/first.show"
const readme: [u8] = embed "../README.md"

test "--help shows a keep line" with scenarios {
  with_tool(() => {
    expect run_command("--help").stdout.contains("keep: Thandi\n")
  })
}

test "what's printed is true of the show that was typed" (seed: Int) with scenarios {
  with_tool(() => {
    meant = theater_show(seed)
    outcome = run_command("- --effort 0", input: typed(meant, seed))
    page = checked_page(meant, outcome.stdout)
    expect outcome.exit_code == if page.clashes.is_empty() { 0 } else { 1 }
    expect outcome.stderr == ""
  })
}

test "the example gets a clean plan, 100 kHz inside what's permitted" with scenarios {
  with_tool(() => {
    write_file("musical.show", example)
    outcome = run_command("musical.show")
    expect outcome.exit_code == 0

    page = checked_page(show_file.parse(example.utf8_lossy()), outcome.stdout)
    permitted = [(606_000, 614_000), (863_000, 865_000), (173_700, 175_100)]  // in kHz
    for channel in page.settings + page.spares.flat_map(offered => copy offered) {
      expect permitted.any(((low, high)) => 1000 * (low + 100) <= channel <= 1000 * (high - 100))
    }
  })
}

test "README.md has the first show and the whole page that it gets" with scenarios {
  with_tool(() => {
    write_file("first.show", first_show)
    outcome = run_command("first.show")
    unindented = readme.utf8_lossy().replace("\n    ", "\n")
    expect outcome.exit_code == 0
    expect unindented.contains(first_show.utf8_lossy()) and unindented.contains(outcome.stdout)
  })
}

test "the change that README.md shows retunes one pack" with scenarios {
  with_tool(() => {
    write_file("musical.show", example)
    write_file("monday.txt", run_command("musical.show").stdout)
    noisy = example.utf8_lossy().replace("606.1 to 613.9", "606.1 to 606.6, 607 to 613.9")
    write_file("musical.show", noisy)
    tuesday = run_command("--from monday.txt musical.show")
    expect tuesday.exit_code == 0 and tuesday.stdout.contains("""
      Retunes: 1, the fewest for a clean plan.
        Pieter: 606.750 to 609.000 (old setting not allowed)

      Scene
      """)
  })
}
