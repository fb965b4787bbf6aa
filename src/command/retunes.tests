// Retuning as few packs as possible.

import server/scenarios { CommandResult, run_command }
import ../main { with_tool }
import ../testing/samples { advice, distances }

test "one retune is found at any effort" with scenarios {
  with_tool(() => {
    input = """
      permit: 606.000 to 614.000
      mic Ann: 606.000, 612.400
      mic Bo: 607.000, 610.000
      mic Cas: 608.000, 611.300
      mic Dee: 611.500
      scene Trio: Ann, Bo, Cas
      scene Duet: Cas, Dee
      now Ann: 606.000
      now Bo: 607.000
      now Cas: 608.000
      now Dee: 611.500
      """

    expect run_command("--effort 0 --spares 0 -", input: input) == CommandResult {
      stdout: """
        CLEAN: every checked combination keeps its distance in every scene.

        Microphone  Set to (MHz)  Spares
        Ann         612.400       -
        Bo          607.000       -
        Cas         608.000       -
        Dee         611.500       -

        Retunes: 1, the fewest for a clean plan.
          Ann: 606.000 to 612.400

        Scene  Live  Result
        Trio      3  clean
        Duet      2  clean

        {distances}
        """,
    }
  })
}

test "a new microphone goes where it takes the fewest retunes" with scenarios {
  with_tool(() => {
    input = """
      permit: 606.000 to 630.000
      mic Ann: 606.000, 620.300
      mic Bo: 606.100, 622.900
      mic Cas: 606.200, 625.100
      mic Dee: 610.000, 613.700
      mic Eve: 613.800, 628.300
      mic Late: 606.100, 610.100
      scene One: Ann, Late
      scene Two: Bo, Late
      scene Three: Cas, Late
      scene Four: Dee, Eve, Late
      now Ann: 606.000
      now Bo: 606.100
      now Cas: 606.200
      now Dee: 610.000
      now Eve: 613.800
      """

    expect run_command("--spares 0 -", input: input) == CommandResult {
      stdout: """
        CLEAN: every checked combination keeps its distance in every scene.

        Microphone  Set to (MHz)  Spares
        Ann         606.000       -
        Bo          606.100       -
        Cas         606.200       -
        Dee         613.700       -
        Eve         628.300       -
        Late        610.100       -

        Retunes: 2, the fewest for a clean plan.
          Dee: 610.000 to 613.700
          Eve: 613.800 to 628.300
          Late: new, on 610.100

        Scene  Live  Result
        One       2  clean
        Two       2  clean
        Three     2  clean
        Four      3  clean

        Note: Ann takes turns on a channel with Bo, Cas. {advice}
        Note: Bo takes turns on a channel with Cas. {advice}

        {distances}
        """,
    }
  })
}

test "the fewest retunes of each group add up" with scenarios {
  with_tool(() => {
    input = """
      permit: 606.000 to 614.000
      permit: 863.000 to 865.000
      mic Ann: 863.100
      mic Bo: 863.200, 864.000
      mic Cas: 606.000
      mic Dee: 606.100, 607.000
      mic Eve: 864.000, 864.900
      scene One: Ann, Bo
      scene Two: Cas, Dee
      now Ann: 863.100
      now Bo: 863.200
      now Cas: 606.000
      now Dee: 606.100
      """

    expect run_command("--spares 0 -", input: input) == CommandResult {
      stdout: """
        CLEAN: every checked combination keeps its distance in every scene.

        Microphone  Set to (MHz)  Spares
        Ann         863.100       -
        Bo          864.000       -
        Cas         606.000       -
        Dee         607.000       -
        Eve         864.900       -

        Retunes: 2, the fewest for a clean plan.
          Bo: 863.200 to 864.000
          Dee: 606.100 to 607.000
          Eve: new, on 864.900

        Scene  Live  Result
        One       2  clean
        Two       2  clean

        Note: Eve is in no scene, so it wasn't checked against anything.

        {distances}
        """,
    }
  })
}

test "nothing is retuned just to stop sharing a channel" with scenarios {
  with_tool(() => {
    input = """
      now ann: 863.1
      now Bo: 863100 kHz
      permit: 863.000 to 865.000
      mic Ann: 863.100, 864.900
      mic Bo: 863.100, 864.000
      scene One: Ann
      scene Two: Bo
      """

    expect run_command("--effort 0 -", input: input) == CommandResult {
      stdout: """
        CLEAN: every checked combination keeps its distance in every scene.

        Microphone  Set to (MHz)  Spares
        Ann         863.100       864.900
        Bo          863.100       864.000
        A spare is clear only while every other microphone stays on its setting.

        Retunes: 0, the fewest for a clean plan.

        Scene  Live  Result
        One       1  clean
        Two       1  clean

        Note: Ann takes turns on a channel with Bo. {advice}

        {distances}
        """,
    }
  })
}

test "with no clean plan, only what lessens the harm is retuned" with scenarios {
  with_tool(() => {
    input = """
      permit: 606.000 to 614.000
      permit: 863.000 to 865.000
      mic Ann: 606.000, 609.500
      mic Bo: 863.100
      mic Cas: 863.300
      mic Dee: 606.200
      mic Eve: 611.000, 613.000
      scene Duet: Bo, Cas
      scene Trio: Ann, Dee, Eve
      now Ann: 606.000
      now Bo: 863.100
      now Cas: 863.300
      now Dee: 606.200
      now Eve: 611.000
      """

    expect run_command("--spares 0 -", input: input) == CommandResult {
      exit_code: 1,
      stdout: """
        NOT CLEAN: no clean plan exists with these channels, ranges and scenes.

        Microphone  Set to (MHz)  Spares
        Ann         609.500       -
        Bo          863.100       -
        Cas         863.300       -
        Dee         606.200       -
        Eve         611.000       -

        Retunes: 1.
          Ann: 606.000 to 609.500

        Scene  Live  Result
        Duet      2  1 clash
        Trio      3  clean

        1 clash, with frequencies in MHz:
          Bo (863.100)
            is 200 kHz from Cas (863.300) and needs 350 kHz, in Duet

        {distances}
        """,
    }
  })
}
