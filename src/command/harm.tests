// Which plan is the least harmful, when none is clean.

import server/scenarios { CommandResult, run_command, write_file }
import ../main { with_tool }
import ../testing/samples { distances }

test "a page that's given back doesn't put two microphones on one frequency to lose ghosts"
    with scenarios {
  with_tool(() => {
    page = """
      NOT CLEAN: no clean plan exists with these channels, ranges and scenes.

      Microphone  Set to (MHz)  Spares
      Ann         863.000       -
      Bo          863.200       -
      Cas         864.000       -
      Dee         864.800       -

      Scene   Live  Result
      Finale     4  3 clashes

      3 clashes, with frequencies in MHz:
        Ann (863.000)
          is 200 kHz from Bo (863.200) and needs 350 kHz, in Finale
        2 × Cas (864.000) - Dee (864.800) = 863.200
          is 0 kHz from Bo (863.200) and needs 100 kHz, in Finale
        2 × Cas (864.000) - Bo (863.200) = 864.800
          is 0 kHz from Dee (864.800) and needs 100 kHz, in Finale

      {distances}
      """

    write_file("monday.txt", page)
    input = """
      permit: 863.000 to 865.000
      mic Ann: 863.000
      mic Bo: 863.000, 863.200
      mic Cas: 864.000
      mic Dee: 864.800
      scene Finale: Ann, Bo, Cas, Dee
      """

    expect run_command("--from monday.txt --spares 0 -", input: input) == CommandResult {
      exit_code: 1,
      stdout: """
        NOT CLEAN: no clean plan exists with these channels, ranges and scenes.

        Microphone  Set to (MHz)  Spares
        Ann         863.000       -
        Bo          863.200       -
        Cas         864.000       -
        Dee         864.800       -

        Retunes: 0.

        Scene   Live  Result
        Finale     4  3 clashes

        3 clashes, with frequencies in MHz:
          Ann (863.000)
            is 200 kHz from Bo (863.200) and needs 350 kHz, in Finale
          2 × Cas (864.000) - Dee (864.800) = 863.200
            is 0 kHz from Bo (863.200) and needs 100 kHz, in Finale
          2 × Cas (864.000) - Bo (863.200) = 864.800
            is 0 kHz from Dee (864.800) and needs 100 kHz, in Finale

        {distances}
        """,
    }
  })
}

test "two slight direct clashes are less harm than two microphones on one frequency"
    with scenarios {
  with_tool(() => {
    input = """
      permit: 863.000 to 865.000
      mic Ann: 863.000
      mic Bo: 863.000, 863.200
      mic Cas: 863.400
      scene One: Ann, Bo
      scene Two: Bo, Cas
      now Ann: 863.000
      now Bo: 863.000
      now Cas: 863.400
      """

    expect run_command("--spares 0 -", input: input) == CommandResult {
      exit_code: 1,
      stdout: """
        NOT CLEAN: no clean plan exists with these channels, ranges and scenes.

        Microphone  Set to (MHz)  Spares
        Ann         863.000       -
        Bo          863.200       -
        Cas         863.400       -

        Retunes: 1.
          Bo: 863.000 to 863.200

        Scene  Live  Result
        One       2  1 clash
        Two       2  1 clash

        2 clashes, with frequencies in MHz:
          Ann (863.000)
            is 200 kHz from Bo (863.200) and needs 350 kHz, in One
          Bo (863.200)
            is 200 kHz from Cas (863.400) and needs 350 kHz, in Two

        {distances}
        """,
    }
  })
}

test "a direct clash counts again just under a half, a quarter and an eighth of its distance"
    with scenarios {
  with_tool(() => {
    input = """
      permit: 863.000 to 865.000
      mic Ann: 864.000
      mic Bo: 864.175, 864.349
      mic Cas: 863.825, 863.826
      mic Dee: 864.087, 864.088
      mic Eve: 864.043, 864.044
      mic Fay: 864.000, 864.043
      scene One: Ann, Bo
      scene Two: Ann, Cas
      scene Three: Ann, Dee
      scene Four: Ann, Eve
      scene Five: Ann, Fay
      now Ann: 864.000
      now Bo: 864.175
      now Cas: 863.826
      now Dee: 864.087
      now Eve: 864.043
      now Fay: 864.000
      """

    expect run_command("--spares 0 -", input: input) == CommandResult {
      exit_code: 1,
      stdout: """
        NOT CLEAN: no clean plan exists with these channels, ranges and scenes.

        Microphone  Set to (MHz)  Spares
        Ann         864.000       -
        Bo          864.175       -
        Cas         863.825       -
        Dee         864.088       -
        Eve         864.044       -
        Fay         864.000       -

        Retunes: 3.
          Cas: 863.826 to 863.825
          Dee: 864.087 to 864.088
          Eve: 864.043 to 864.044

        Scene  Live  Result
        One       2  1 clash
        Two       2  1 clash
        Three     2  1 clash
        Four      2  1 clash
        Five      2  1 clash

        5 clashes, with frequencies in MHz:
          Ann (864.000)
            is 0 kHz from Fay (864.000) and needs 350 kHz, in Five
          Ann (864.000)
            is 44 kHz from Eve (864.044) and needs 350 kHz, in Four
          Ann (864.000)
            is 88 kHz from Dee (864.088) and needs 350 kHz, in Three
          Ann (864.000)
            is 175 kHz from Bo (864.175) and needs 350 kHz, in One
          Ann (864.000)
            is 175 kHz from Cas (863.825) and needs 350 kHz, in Two

        Note: Bo takes turns on a channel with Dee, Eve, Fay. Switch one off before the other goes on.
        Note: Cas takes turns on a channel with Dee, Eve, Fay. Switch one off before the other goes on.
        Note: Dee takes turns on a channel with Eve, Fay. Switch one off before the other goes on.
        Note: Eve takes turns on a channel with Fay. Switch one off before the other goes on.

        {distances}
        """,
    }
  })
}

test "a clash between kept packs brings on no other" with scenarios {
  with_tool(() => {
    input = """
      permit: 606.000 to 614.000
      permit: 173.800 to 175.000
      mic Ann: 174.100, 175.000
      mic Bo: 174.400, 175.000
      mic Cas: 607.500, 608.100
      mic Dee: 608.000, 608.300
      mic Eve: 607.600, 608.600
      mic Fay: 606.200, 607.200
      scene Duet: Ann, Bo
      scene Finale: Cas, Dee, Eve, Fay
      now Ann: 174.100
      now Bo: 174.400
      keep: Ann, Bo
      """

    expect run_command("--effort 0 --spares 0 -", input: input) == CommandResult {
      exit_code: 1,
      stdout: """
        NOT CLEAN: every plan that leaves the kept packs alone has a clash.

        Microphone  Set to (MHz)  Spares
        Ann         174.100       -
        Bo          174.400       -
        Cas         607.500       -
        Dee         608.000       -
        Eve         608.600       -
        Fay         606.200       -

        Retunes: 0.
          Cas: new, on 607.500
          Dee: new, on 608.000
          Eve: new, on 608.600
          Fay: new, on 606.200
        Kept: Ann, Bo

        Scene   Live  Result
        Duet       2  1 clash
        Finale     4  clean

        1 clash, with frequencies in MHz:
          Ann (174.100)
            is 300 kHz from Bo (174.400) and needs 350 kHz, in Duet

        {distances}
        """,
    }
  })
}

test "a clash between one-channel packs brings on no other, even in their own scene"
    with scenarios {
  with_tool(() => {
    input = """
      permit: 606.000 to 614.000
      permit: 173.800 to 175.000
      mic Ann: 174.100
      mic Bo: 174.400
      mic Cas: 607.500, 608.100
      mic Dee: 608.000, 608.300
      mic Eve: 607.600, 608.600
      mic Fay: 606.200, 607.200
      scene Finale: Ann, Bo, Cas, Dee, Eve, Fay
      """

    expect run_command("--effort 0 --spares 0 -", input: input) == CommandResult {
      exit_code: 1,
      stdout: """
        NOT CLEAN: no clean plan exists with these channels, ranges and scenes.

        Microphone  Set to (MHz)  Spares
        Ann         174.100       -
        Bo          174.400       -
        Cas         607.500       -
        Dee         608.000       -
        Eve         608.600       -
        Fay         606.200       -

        Scene   Live  Result
        Finale     6  1 clash

        1 clash, with frequencies in MHz:
          Ann (174.100)
            is 300 kHz from Bo (174.400) and needs 350 kHz, in Finale

        {distances}
        """,
    }
  })
}

test "a clash between kept packs adds no retunes" with scenarios {
  with_tool(() => {
    input = """
      permit: 606.000 to 614.000
      permit: 173.800 to 175.000
      mic Ann: 174.100, 175.000
      mic Bo: 174.400, 175.000
      mic Cas: 607.000, 609.600
      mic Dee: 607.400, 610.000
      mic Eve: 607.700, 609.000
      mic Fay: 609.400, 610.100
      scene Duet: Ann, Bo
      scene Finale: Cas, Dee, Eve, Fay
      now Ann: 174.100
      now Bo: 174.400
      now Cas: 607.000
      now Dee: 610.000
      now Eve: 609.000
      now Fay: 610.100
      keep: Ann, Bo
      """

    expect run_command("--effort 0 --spares 0 -", input: input) == CommandResult {
      exit_code: 1,
      stdout: """
        NOT CLEAN: every plan that leaves the kept packs alone has a clash.

        Microphone  Set to (MHz)  Spares
        Ann         174.100       -
        Bo          174.400       -
        Cas         607.000       -
        Dee         607.400       -
        Eve         609.000       -
        Fay         610.100       -

        Retunes: 1.
          Dee: 610.000 to 607.400
        Kept: Ann, Bo

        Scene   Live  Result
        Duet       2  1 clash
        Finale     4  clean

        1 clash, with frequencies in MHz:
          Ann (174.100)
            is 300 kHz from Bo (174.400) and needs 350 kHz, in Duet

        {distances}
        """,
    }
  })
}
