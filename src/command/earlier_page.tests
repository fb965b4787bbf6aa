// Giving a page back with --from.

import server/scenarios { CommandResult, run_command, write_file }
import ../main { with_tool }
import ../testing/samples { distances, trio }
import ../testing/shows { theater_show }
import ../testing/typist { typed }

test "an earlier page gives today's settings, and those that have left get a note" with scenarios {
  with_tool(() => {
    write_file(
      "monday.txt",
      """
        CLEAN: every checked combination keeps its distance in every scene.

        Microphone  Set to (MHz)  Spares
        Handheld 2  606.500       609.200
        Zed         612.000       -
        Mama Zodwa  615.000       607.700
        A spare is clear only while every other microphone stays on its setting.

        Scene    Live  Result
        Opening     3  clean

        {distances}
        """,
    )

    input = """
      permit: 606.000 to 614.000
      mic Dee: 606.600, 611.000
      mic MAMA ZODWA: 615.000, 607.700
      mic Handheld 2: 606.500, 609.200
      mic Spare pack: 613.500
      scene Opening: Handheld 2, Dee, MAMA ZODWA
      """

    expect run_command("--from monday.txt --spares 0 -", input: input) == CommandResult {
      stdout: """
        CLEAN: every checked combination keeps its distance in every scene.

        Microphone  Set to (MHz)  Spares
        Dee         611.000       -
        MAMA ZODWA  607.700       -
        Handheld 2  606.500       -
        Spare pack  613.500       -

        Retunes: 1, the fewest for a clean plan.
          Dee: new, on 611.000
          MAMA ZODWA: 615.000 to 607.700 (old setting not allowed)
          Spare pack: new, on 613.500

        Scene    Live  Result
        Opening     3  clean

        Note: Zed is no longer in the show. Keep it switched off.
        Note: Spare pack is in no scene, so it wasn't checked against anything.

        {distances}
        """,
    }
  })
}

test "a now line overrides the page" with scenarios {
  with_tool(() => {
    write_file(
      "tuesday.txt",
      """
        CLEAN: every checked combination keeps its distance in every scene.

        Microphone  Set to (MHz)  Spares
        Dee         611.000       -
        MAMA ZODWA  607.700       -
        Handheld 2  606.500       -
        Spare pack  613.500       -

        Retunes: 1, the fewest for a clean plan.
          Dee: new, on 611.000
          MAMA ZODWA: 615.000 to 607.700 (old setting not allowed)
          Spare pack: new, on 613.500

        Scene    Live  Result
        Opening     3  clean

        Note: Zed is no longer in the show. Keep it switched off.
        Note: Spare pack is in no scene, so it wasn't checked against anything.

        {distances}
        """,
    )

    input = """
      permit: 606.000 to 614.000
      mic Dee: 606.600, 611.000
      mic Mama Zodwa: 607.750
      mic Handheld 2: 606.500, 609.200
      mic Spare pack: 613.500
      scene Opening: Handheld 2, Dee, Mama Zodwa
      scene Bows: Spare pack
      now handheld 2: 609.2
      """

    expect run_command("--from tuesday.txt --spares 0 -", input: input) == CommandResult {
      stdout: """
        CLEAN: every checked combination keeps its distance in every scene.

        Microphone  Set to (MHz)  Spares
        Dee         611.000       -
        Mama Zodwa  607.750       -
        Handheld 2  609.200       -
        Spare pack  613.500       -

        Retunes: 1, the fewest for a clean plan.
          Mama Zodwa: 607.700 to 607.750 (old setting not allowed)

        Scene    Live  Result
        Opening     3  clean
        Bows        1  clean

        {distances}
        """,
    }
  })
}

test "a page with none of the show's names makes every microphone new" with scenarios {
  with_tool(() => {
    write_file("old", run_command("-", input: "{trio}\nmic Cas: 608").stdout)
    page = run_command("- --from old", input: "permit: 1 to 9\nmic Dee: 5\nscene S: Dee").stdout
    expect page.contains("\nRetunes: 0, the fewest for a clean plan.\n  Dee: new, on 5.000\n")
    expect page.count("is no longer in the show") == 3
  })
}

test "a clean page, given back with its show, retunes nothing" (seed: Int) with scenarios {
  with_tool(() => {
    meant = theater_show(seed)
    write_file("show", typed(meant, seed))
    first = run_command("show --effort 0")
    if first.exit_code != 0 { return }

    write_file("page", first.stdout)
    again = run_command("show --from page --effort {each(0, 10)}")
    paragraph = "\nRetunes: 0, the fewest for a clean plan.\n"
    expect again.exit_code == 0 and again.stdout.contains(paragraph)
    expect again.stdout.replace(paragraph, "") == first.stdout
  })
}
