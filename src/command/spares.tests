// The spares on a page, and their notes.

import server/scenarios { CommandResult, run_command }
import ../main { with_tool }
import ../testing/samples { advice, distances }

test "--spares says how many to list" with scenarios {
  with_tool(() => {
    solo = "permit: 606 to 614\nmic Ann: 600 to 630 step 25 kHz\nscene Solo: Ann"
    expect run_command("-", input: solo).stdout
      .contains("606.000       608.000  610.000  614.000\n")
    expect run_command("- --spares 1", input: solo).stdout.contains("606.000       614.000\n")
    expect run_command("- --spares 0", input: solo).stdout.contains("606.000       -\n")
  })
}

test "steps count from a range's low end, and a scene may be empty" with scenarios {
  with_tool(() => {
    input = """
      permit: 863 to 865
      mic Ann: 862.9 to 870 step 400 kHz
      now Ann: 863.3
      scene Solo: Ann
      scene Interval:
      """

    expect run_command("--spares 2 -", input: input) == CommandResult {
      stdout: """
        CLEAN: every checked combination keeps its distance in every scene.

        Microphone  Set to (MHz)  Spares
        Ann         863.300       864.100  864.900
        A spare is clear only while every other microphone stays on its setting.

        Retunes: 0, the fewest for a clean plan.

        Scene     Live  Result
        Solo         1  clean
        Interval     0  clean

        {distances}
        """,
    }
  })
}

test "warns of a spare that's on another microphone's channel" with scenarios {
  with_tool(() => {
    solos =
      "permit: 863 to 865\nmic Ann: 863.1, 864.9\nmic Bo: 864.9\nscene One: Ann\nscene Two: Bo\n"
    expect run_command("-", input: solos) == CommandResult {
      stdout: """
        CLEAN: every checked combination keeps its distance in every scene.

        Microphone  Set to (MHz)  Spares
        Ann         863.100       864.900
        Bo          864.900       -
        A spare is clear only while every other microphone stays on its setting.

        Scene  Live  Result
        One       1  clean
        Two       1  clean

        Note: Ann's spare 864.900 takes turns on a channel with Bo. {advice}

        {distances}
        """,
    }
  })
}

test "notes on spares come last, and name just those that are too close" with scenarios {
  with_tool(() => {
    close_calls = """
      permit: 606 to 614
      mic Cas: 607.349
      mic Ann: 606, 607, 611
      mic Bo: 606.7
      mic Dee: 607.35
      mic Eve: 611.1
      scene One: Ann
      scene Two: Bo, Cas
      scene Three: Dee
      """

    expect run_command("-", input: close_calls) == CommandResult {
      stdout: """
        CLEAN: every checked combination keeps its distance in every scene.

        Microphone  Set to (MHz)  Spares
        Cas         607.349       -
        Ann         606.000       607.000  611.000
        Bo          606.700       -
        Dee         607.350       -
        Eve         611.100       -
        A spare is clear only while every other microphone stays on its setting.

        Scene  Live  Result
        One       1  clean
        Two       2  clean
        Three     1  clean

        Note: Cas takes turns on a channel with Dee. {advice}
        Note: Eve is in no scene, so it wasn't checked against anything.
        Note: Ann's spare 607.000 takes turns on a channel with Cas, Bo. {advice}
        Note: Ann's spare 611.000 takes turns on a channel with Eve. {advice}

        {distances}
        """,
    }
  })
}
