// Leaving some packs where they are.

import server/scenarios { CommandResult, run_command, write_file }
import ../main { with_tool }
import ../testing/samples { distances, half_tuned, kept_page }

test "kept microphones stay, keep their spares, and are named in the show's order and spelling"
    with scenarios {
  with_tool(() => {
    input = """
      keep: cas, ANN
      permit: 606.000 to 614.000
      mic Ann: 606.000, 612.400
      mic Bo: 607.000, 610.700
      mic Cas: 608.000, 611.300
      scene Trio: Ann, Bo, Cas
      now Ann: 606
      now Bo: 607
      now Cas: 608
      """

    expect run_command("--effort 0 -", input: input) == CommandResult { stdout: kept_page }
  })
}

test "keep lines add up, and go by the page or a now line" with scenarios {
  with_tool(() => {
    write_file("monday.txt", kept_page)
    input = """
      permit: 606.000 to 614.000
      mic Ann: 606.000, 612.400
      mic Bo: 607.000, 610.700
      mic Cas: 608.000, 611.300
      scene Trio: Ann, Bo, Cas
      keep: Cas
      Keep : bo
      now Cas: 611.3
      """

    expect run_command("--from monday.txt --spares 0 -", input: input) == CommandResult {
      stdout: """
        CLEAN: every checked combination keeps its distance in every scene.

        Microphone  Set to (MHz)  Spares
        Ann         606.000       -
        Bo          610.700       -
        Cas         611.300       -

        Retunes: 0, the fewest for a clean plan.
        Kept: Bo, Cas

        Scene  Live  Result
        Trio      3  clean

        {distances}
        """,
    }
  })
}

test "a page's Kept line doesn't carry over" with scenarios {
  with_tool(() => {
    write_file("monday.txt", kept_page)
    input = """
      permit: 606.000 to 614.000
      mic Ann: 606.000, 612.400
      mic Bo: 607.000, 610.700
      mic Cas: 608.000, 611.300
      mic Dee: 606.100
      scene Trio: Ann, Bo, Cas
      scene Duet: Ann, Dee
      """

    expect run_command("--from monday.txt --spares 0 -", input: input) == CommandResult {
      stdout: """
        CLEAN: every checked combination keeps its distance in every scene.

        Microphone  Set to (MHz)  Spares
        Ann         612.400       -
        Bo          610.700       -
        Cas         608.000       -
        Dee         606.100       -

        Retunes: 1, the fewest for a clean plan.
          Ann: 606.000 to 612.400
          Dee: new, on 606.100

        Scene  Live  Result
        Trio      3  clean
        Duet      2  clean

        {distances}
        """,
    }
  })
}

test "the Kept line follows those that are retuned or new" with scenarios {
  with_tool(() => {
    write_file("monday.txt", kept_page)
    input = """
      permit: 606.000 to 610.500
      permit: 611.000 to 614.000
      mic Ann: 606.000, 612.400
      mic Bo: 610.700, 613.700
      mic Cas: 608.000, 611.300
      mic Dee: 606.100, 608.100
      scene All: Ann, Bo, Cas, Dee
      keep: Ann
      """

    expect run_command("--from monday.txt --spares 0 -", input: input) == CommandResult {
      stdout: """
        CLEAN: every checked combination keeps its distance in every scene.

        Microphone  Set to (MHz)  Spares
        Ann         606.000       -
        Bo          613.700       -
        Cas         611.300       -
        Dee         608.100       -

        Retunes: 2, the fewest for a clean plan.
          Bo: 610.700 to 613.700 (old setting not allowed)
          Cas: 608.000 to 611.300
          Dee: new, on 608.100
        Kept: Ann

        Scene  Live  Result
        All       4  clean

        {distances}
        """,
    }
  })
}

test "a kept microphone is shown its clash, although it has a spare" with scenarios {
  with_tool(() => {
    input = """
      permit: 606.000 to 614.000
      permit: 863.000 to 865.000
      mic Ann: 606.000, 609.500
      mic Bo: 863.100
      mic Cas: 863.300
      mic Dee: 606.250
      scene Duet: Bo, Cas
      scene Tango: Ann, Dee
      now Ann: 606.000
      now Bo: 863.100
      now Cas: 863.300
      now Dee: 606.250
      keep: Ann
      """

    expect run_command("-", input: input) == CommandResult {
      exit_code: 1,
      stdout: """
        NOT CLEAN: no clean plan exists with these channels, ranges and scenes.

        Microphone  Set to (MHz)  Spares
        Ann         606.000       609.500
        Bo          863.100       -
        Cas         863.300       -
        Dee         606.250       -
        A spare is clear only while every other microphone stays on its setting.

        Retunes: 0.
        Kept: Ann

        Scene  Live  Result
        Duet      2  1 clash
        Tango     2  1 clash

        2 clashes, with frequencies in MHz:
          Bo (863.100)
            is 200 kHz from Cas (863.300) and needs 350 kHz, in Duet
          Ann (606.000)
            is 250 kHz from Dee (606.250) and needs 350 kHz, in Tango

        {distances}
        """,
    }
  })
}

test "a clean plan that moves a kept microphone isn't said not to exist" with scenarios {
  with_tool(() => {
    write_file("show", "{half_tuned}\nmic Cas: 863.2\nscene Tango: Ann, Cas\nkeep: Ann")
    first = run_command("show --effort {each(0, 10)}")
    expect first.exit_code == 1
    expect first.stdout.starts_with(
      "NOT CLEAN: every plan that leaves the kept packs alone has a clash.\n"
    )

    write_file("page", first.stdout)
    expect run_command("show --from page").stdout.contains("\nRetunes: 0.\nKept: Ann\n\n")
  })
}

test "retunes aren't called the fewest if moving a kept microphone takes fewer" with scenarios {
  with_tool(() => {
    input = """
      permit: 606 to 614
      mic Ann: 606, 612
      mic Bo: 606, 608
      mic Cas: 606, 610
      scene One: Ann, Bo
      scene Two: Ann, Cas
      now Ann: 606
      now Bo: 606
      now Cas: 606
      """

    expect run_command("-", input: input).stdout.contains("Retunes: 1, the fewest")
    outcome = run_command("-", input: "{input}\nkeep: Ann")
    expect outcome.exit_code == 0 and outcome.stdout.contains("""
      Retunes: 2. It can't be fewer without moving a kept pack.
        Bo: 606.000 to 608.000
        Cas: 606.000 to 610.000
      Kept: Ann
      """)
  })
}

test "a page says when fewer retunes would take moving a kept pack" with scenarios {
  with_tool(() => {
    input = """
      permit: 606 to 614
      mic Ann: 606, 612.3
      mic Bo: 606.1, 608
      mic Cas: 606.2, 610.5
      scene One: Ann, Bo
      scene Two: Ann, Cas
      now Ann: 606
      now Bo: 606.1
      now Cas: 606.2
      keep: Ann
      """

    expect run_command("--spares 0 -", input: input) == CommandResult {
      stdout: """
        CLEAN: every checked combination keeps its distance in every scene.

        Microphone  Set to (MHz)  Spares
        Ann         606.000       -
        Bo          608.000       -
        Cas         610.500       -

        Retunes: 2. It can't be fewer without moving a kept pack.
          Bo: 606.100 to 608.000
          Cas: 606.200 to 610.500
        Kept: Ann

        Scene  Live  Result
        One       2  clean
        Two       2  clean

        {distances}
        """,
    }
  })
}
