// Shows and pages that get no plan.

import server/scenarios { CommandResult, run_command, write_file }
import ../main { with_tool }
import ../testing/samples { half_tuned, kept_page, trio }

fn refusal(message: Str) -> CommandResult { CommandResult { exit_code: 2, stderr: "{message}\n" } }

test "a show that can't be read gets no plan" with scenarios {
  with_tool(() => {
    write_file("typo", trio)
    write_file("empty", "")
    write_file("binary", [u8(255)])
    expect run_command("typo") == refusal("mics: typo: line 5: no microphone is called 'Cas'")
    expect run_command("empty")
      == refusal("mics: empty: the show needs a line such as 'mic Thandi: 863 to 865 step 25 kHz'")
    expect run_command("binary") == refusal("mics: binary: it isn't UTF-8 text")
    expect run_command("absent") == refusal("mics: absent: no such file or folder")
    expect run_command("").exit_code == 2
    expect run_command("typo --effort -1").exit_code == 2
  })
}

test "a decimal comma is refused" with scenarios {
  with_tool(() => {
    input = "permit: 863 to 865\nmic Ann: 863,100\nscene Solo: Ann\n"
    expect run_command("-", input: input) == refusal(
      "mics: -: line 2: write decimals with a point, and put a space after the commas in a list"
    )
  })
}

test "a microphone whose steps miss every permit is refused" with scenarios {
  with_tool(() => {
    input =
      "permit: 863 to 865\nmic Ann: 863.1\nmic Bo: 862 to 870 step 4 MHz\nscene Duet: Ann, Bo\n"
    expect run_command("-", input: input)
      == refusal("mics: -: line 3: 'Bo' has no permitted channel")
  })
}

test "a permit with an exception gets no plan on the forbidden range" with scenarios {
  with_tool(() => {
    (ann, solo) = ("mic Ann: 606 to 614 step 25 kHz", "scene Solo: Ann")
    why = "labels can't hold ranges, and a permit's list starts after its last colon"
    expect run_command("-", input: "{ann}\npermit 606 to 614 except: 608 to 609\n{solo}\n")
      == refusal("mics: -: line 2: {why}")

    labeled = "permit TV: 606 MHz  TO 614 MHz except: 608 to 609"
    expect run_command("-", input: "{ann}\n{solo}\n{labeled}\n")
      == refusal("mics: -: line 3: {why}")
  })
}

test "a cast that's behind a number sign gets no clean plan" with scenarios {
  with_tool(() => {
    solos = "permit: 863 to 865\nmic Ann: 863.5\nmic Bo: 863.5\nscene One: Ann\nscene Two: Bo"
    expect run_command("-", input: "{solos}\nscene Act 1: # 3 Opening: Ann, Bo\n")
      == refusal("mics: -: line 6: '#' starts a comment, and a scene's comment can't have a colon")
  })
}

test "a number sign in a microphone's name is explained" with scenarios {
  with_tool(() => {
    expect run_command(
      "-",
      input: "permit: 863 to 865\nmic Handheld #1: 863\nscene Solo: Handheld\n",
    ) == refusal("mics: -: line 2: '#' starts a comment, so the colon after it doesn't count")
  })
}

test "a second now line for one microphone is refused" with scenarios {
  with_tool(() => {
    input = """
      permit: 863 to 865
      mic Ann: 863.1, 864.9
      now Ann: 863.1
      scene Solo: Ann
      now ANN: 864.9
      """

    expect run_command("-", input: input)
      == refusal("mics: -: line 5: 'ANN' already has a 'now' line")
  })
}

test "a keep line with a label, or one that's new or already kept, is refused" with scenarios {
  with_tool(() => {
    expect run_command("-", input: "{half_tuned}\nkeep: Ann, Bo\n")
      == refusal("mics: -: line 6: 'Bo' can't be kept, since it's new, with no setting for today")

    ann_kept = "{half_tuned}\nnow Bo: 864.3\nkeep: Ann"
    expect run_command("-", input: "{ann_kept}\nkeep: Bo, ANN\n")
      == refusal("mics: -: line 8: 'ANN' is already kept")
    expect run_command("-", input: "{ann_kept}\nkeep wigs: Bo\n")
      == refusal("mics: -: line 8: a 'keep' line can't have a label before its colon")
  })
}

test "a microphone isn't kept on a setting that's not allowed" with scenarios {
  with_tool(() => {
    expect run_command("-", input: "{half_tuned}\nkeep: Bo\nnow Bo: 864")
      == refusal("mics: -: line 6: 'Bo' can't be kept, since 864.000 isn't one of its channels")

    write_file("monday.txt", kept_page)
    noisy = "permit: 607 to 614\nmic Dee: 609\nmic Ann: 606, 612.4\nscene Solo: Ann"
    expect run_command("--from monday.txt -", input: "{noisy}\nkeep: Ann\nkeep: Dee")
      == refusal("mics: -: line 5: 'Ann' can't be kept, since 606.000 isn't permitted")
  })
}

test "a kept pack whose setting isn't permitted is refused" with scenarios {
  with_tool(() => {
    duet = "permit: 608 to 614\nmic Ann: 607, 609\nmic Bo: 610\nscene Duet: Ann, Bo"
    expect run_command("-", input: "{duet}\nnow Ann: 607\nnow Bo: 610\nkeep: Ann\n")
      == refusal("mics: -: line 7: 'Ann' can't be kept, since 607.000 isn't permitted")
  })
}

test "a page that can't be read is refused, by its name" with scenarios {
  with_tool(() => {
    write_file("trio.show", "{trio}\nmic Cas: 613")
    write_file("binary", [u8(255)])
    expect run_command("trio.show --from absent") == refusal("mics: absent: no such file or folder")
    expect run_command("trio.show --from binary") == refusal("mics: binary: it isn't UTF-8 text")
  })
}

test "a page that was cut short is refused" with scenarios {
  with_tool(() => {
    write_file(
      "cut.txt",
      """
        CLEAN: every checked combination keeps its distance in every scene.

        Microphone  Set to (MHz)  Spares
        Handheld 2  606.500       609.200
        """,
    )

    input = """
      permit: 606.000 to 630.000
      mic Handheld 2: 606.500, 609.200
      mic Zed: 612.000
      mic Mama Zodwa: 615.000, 607.700
      scene Opening: Handheld 2, Zed, Mama Zodwa
      """

    expect run_command("--from cut.txt -", input: input)
      == refusal("mics: cut.txt: it isn't one whole page from mics: expected the table of scenes")
  })
}
