// Whole pages for shows that are planned from scratch, clean or not.

import server/scenarios { CommandResult, run_command, write_file }
import ../main { with_tool }
import ../show_file
import ../testing/report_check { checked_page }
import ../testing/samples { distances, trio }

test "prints a clean plan" with scenarios {
  with_tool(() => {
    write_file("trio.show", "{trio}\nmic Cas: 605, 608, 610.5, 613")
    expect run_command("trio.show") == CommandResult {
      stdout: """
        CLEAN: every checked combination keeps its distance in every scene.

        Microphone  Set to (MHz)  Spares
        Ann         606.000       -
        Bongani     607.000       -
        Cas         610.500       613.000
        A spare is clear only while every other microphone stays on its setting.

        Scene   Live  Result
        Duet       2  clean
        Trio       3  clean
        Finale     3  clean

        {distances}
        """,
    }
  })
}

test "colons, numbers and comments that hide nothing are read" with scenarios {
  with_tool(() => {
    input = """
      # Note: a comment on its own line
      permit Channel 38, up to 50 mW: 606 to 614 # was: 606 to 622
      mic Ann: 606.5 # owner: the school
      scene Act 1: Bars 1 to 8: Ann # her solo
      """

    expect run_command("-", input: input) == CommandResult {
      stdout: """
        CLEAN: every checked combination keeps its distance in every scene.

        Microphone  Set to (MHz)  Spares
        Ann         606.500       -

        Scene               Live  Result
        Act 1: Bars 1 to 8     1  clean

        {distances}
        """,
    }
  })
}

test "distance lines change a check or turn it off" with scenarios {
  with_tool(() => {
    input = """
      permit: 863 to 865
      mic Ann: 863.1
      mic Bo: 863.4
      mic Cas: 863.7
      scene Trio: Ann, Bo, Cas
      distance direct: 0.3 MHz
      distance 2a-b: 0 kHz
      """

    expect run_command("-", input: input) == CommandResult {
      stdout: """
        CLEAN: every checked combination keeps its distance in every scene.

        Microphone  Set to (MHz)  Spares
        Ann         863.100       -
        Bo          863.400       -
        Cas         863.700       -

        Scene  Live  Result
        Trio      3  clean

        Distances (kHz): direct 300, 2a-b not checked, a+b-c 50, 3a-2b 50, a-b 50, 2a 50, 3a 50

        """,
    }
  })
}

test "prints the equation behind each clash that remains" with scenarios {
  with_tool(() => {
    expect run_command("-", input: "{trio}\nmic Cas: 608.05") == CommandResult {
      exit_code: 1,
      stdout: """
        NOT CLEAN: no clean plan exists with these channels, ranges and scenes.

        Microphone  Set to (MHz)  Spares
        Ann         606.000       -
        Bongani     607.000       -
        Cas         608.050       -

        Scene   Live  Result
        Duet       2  clean
        Trio       3  2 clashes
        Finale     3  2 clashes

        2 clashes, with frequencies in MHz:
          2 × Bongani (607.000) - Cas (608.050) = 605.950
            is 50 kHz from Ann (606.000) and needs 100 kHz, in Trio; Finale
          2 × Bongani (607.000) - Ann (606.000) = 608.000
            is 50 kHz from Cas (608.050) and needs 100 kHz, in Trio; Finale

        {distances}
        """,
    }
  })
}

test "frequencies aren't rounded, and a scene with a semicolon gets its own line" with scenarios {
  with_tool(() => {
    input = """
      permit: 174 to 216, 606 to 614
      mic Ann: 606
      mic Bo: 607
      mic Cas: 609.0125
      mic Dee: 203.01
      scene Trio: Ann, Bo, Cas
      scene Dawn; Dusk: Cas, Dee
      scene Bows: Dee, Cas
      """

    expect run_command("-", input: input) == CommandResult {
      exit_code: 1,
      stdout: """
        NOT CLEAN: no clean plan exists with these channels, ranges and scenes.

        Microphone  Set to (MHz)  Spares
        Ann         606.000       -
        Bo          607.000       -
        Cas         609.0125      -
        Dee         203.010       -

        Scene       Live  Result
        Trio           3  1 clash
        Dawn; Dusk     2  1 clash
        Bows           2  1 clash

        2 clashes, with frequencies in MHz:
          3 × Bo (607.000) - 2 × Ann (606.000) = 609.000
            is 12.5 kHz from Cas (609.0125) and needs 50 kHz, in Trio
          3 × Dee (203.010) = 609.030
            is 17.5 kHz from Cas (609.0125) and needs 50 kHz, in:
              Dawn; Dusk
              Bows

        {distances}
        """,
    }
  })
}

test "three microphones with room for two get no false hope" with scenarios {
  with_tool(() => {
    cramped = """
      permit: 606 to 630, 863 to 865
      mic A: 606 to 630 step 3.1 MHz
      mic B: 606 to 630 step 2.9 MHz
      mic C: 606 to 630 step 2.3 MHz
      mic D: 606 to 630 step 1.9 MHz
      mic E: 606 to 630 step 1.7 MHz
      mic X: 863.1 to 863.7 step 25 kHz
      mic Y: 863.1 to 863.7 step 25 kHz
      mic Z: 863.1 to 863.7 step 25 kHz
      scene Finale: A, B, C, D, E, X, Y, Z
      """

    outcome = run_command("- --effort 0", input: cramped)
    expect outcome.exit_code == 1
    expect checked_page(show_file.parse(cramped), outcome.stdout).headline
      == "NOT CLEAN: no clean plan exists with these channels, ranges and scenes."
  })
}

test "two microphones that can't be kept apart get no false hope, and still get a plan"
    with scenarios {
  with_tool(() => {
    mics = "mic Ann: 606.5\nmic Bo: 863.1\nmic Cas: 863.3"
    duet = "permit: 606 to 614, 863 to 865\n{mics}\nscene Solo: Ann\nscene Duet: Bo, Cas\n"
    expect run_command("--effort 0 -", input: duet) == CommandResult {
      exit_code: 1,
      stdout: """
        NOT CLEAN: no clean plan exists with these channels, ranges and scenes.

        Microphone  Set to (MHz)  Spares
        Ann         606.500       -
        Bo          863.100       -
        Cas         863.300       -

        Scene  Live  Result
        Solo      1  clean
        Duet      2  1 clash

        1 clash, with frequencies in MHz:
          Bo (863.100)
            is 200 kHz from Cas (863.300) and needs 350 kHz, in Duet

        {distances}
        """,
    }
  })
}

test "a search that was cut short says so" with scenarios {
  with_tool(() => {
    outcome = run_command("- --effort 0", input: "{trio}\nmic Cas: 608.05")
    expect outcome.exit_code == 1
    expect outcome.stdout.starts_with("NOT CLEAN: no clean plan was found.")
  })
}

test "at no effort, a ghost among one-channel packs doesn't rule out a clean plan" with scenarios {
  with_tool(() => {
    input = """
      permit: 606 to 614
      mic Ann: 606
      mic Bo: 607
      mic Cas: 609.025
      scene Trio: Ann, Bo, Cas
      """

    expect run_command("--effort 0 -", input: input) == CommandResult {
      exit_code: 1,
      stdout: """
        NOT CLEAN: no clean plan was found. A higher --effort might find one.

        Microphone  Set to (MHz)  Spares
        Ann         606.000       -
        Bo          607.000       -
        Cas         609.025       -

        Scene  Live  Result
        Trio      3  1 clash

        1 clash, with frequencies in MHz:
          3 × Bo (607.000) - 2 × Ann (606.000) = 609.000
            is 25 kHz from Cas (609.025) and needs 50 kHz, in Trio

        {distances}
        """,
    }
  })
}
