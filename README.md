# Microphones That Don't Clash

`mics` is a command that picks frequencies for a theater's wireless microphones. Microphones that are
switched on together mix, and make ghost signals at frequencies such as twice one minus another. When a
ghost or another microphone comes too close to a microphone's frequency, that's a clash.

You tell `mics` what each microphone can tune to, which ranges you're permitted to use, and who is live
in each scene. It looks for a clean plan, which is one with no clash. Then it prints a page with the
settings, spare channels, and the equation behind any clash that remains.

A pack and a unit are both a microphone, here and in what the program prints.

## Planning a show

Describe your show in a text file. This one is examples/first.show:

    # The ranges that you're permitted to use, in MHz
    permit: 606 to 614, 863 to 865

    # The channels that each microphone can tune to
    mic Thandi: 606 to 630 step 25 kHz
    mic Sipho: 863.1, 863.9, 864.5
    mic Lerato: 863.1, 863.9, 864.5
    mic Narrator: 863.5

    # Who is switched on in each scene
    scene Opening: Narrator, Thandi
    scene Finale: Thandi, Sipho, Lerato, Narrator

Build the program once, and then run it on the show:

    stet release -o out/mics
    out/mics examples/first.show

It prints this page:

    CLEAN: every checked combination keeps its distance in every scene.

    Microphone  Set to (MHz)  Spares
    Thandi      606.000       608.000  610.000  614.000
    Sipho       863.100       863.900
    Lerato      864.500       -
    Narrator    863.500       -
    A spare is clear only while every other microphone stays on its setting.

    Scene    Live  Result
    Opening     2  clean
    Finale      4  clean

    Distances (kHz): direct 350, 2a-b 100, a+b-c 50, 3a-2b 50, a-b 50, 2a 50, 3a 50

The first line is the verdict. Tune each pack and its receiver to the frequency under "Set to". If one
picks up noise on the night, move it to one of its spares, and leave the others where they are.

- `--effort N` says how long to search, and is 10 by default. An easy show finishes at once. The time
  that a crowded one takes depends on the machine, and has been from about 5 to 13 seconds for each
  crowded [group](#how-a-plan-is-chosen) of microphones.
- `--spares N` lists up to N spares for each microphone, and is 3 by default.
- `--from FILE` starts from a page that was printed earlier, and retunes as few packs as it can.

The exit code is 0 for a clean plan, 1 if clashes remain, 2 for a mistake in the show, the earlier page
or the command, and 3 if output was lost.

## Reading the page

If the verdict is NOT CLEAN, it says whether no clean plan exists, or whether the search gave up.
Either way you get the least harmful plan that it found, with each clash listed like this:

    2 × Bongani (607.000) - Ann (606.000) = 608.000
      is 50 kHz from Cas (608.050) and needs 100 kHz, in Trio; Finale

Switching off any one of those microphones in those scenes removes that clash.

Microphones that are never live together may share a channel, which means that they're closer than the
direct distance, 350 kHz by default. The page has a note wherever settings share one, and for each spare
that shares one with another microphone's setting:

    Note: Ann's spare 864.900 takes turns on a channel with Bo, Cas. Switch one off before the other goes on.

## Changing a plan once the packs are tuned

On Monday, keep the page that you tune the packs from:

    cp examples/musical.show musical.show
    out/mics musical.show > monday.txt

On Tuesday there's noise around 606.8 MHz, where Pieter is. Cut that out of the show's first permit:

    permit Gap between TV stations: 606.1 to 606.6, 607 to 613.9

Then give Monday's page back. Save the new one under another name, since `>` empties its file first.

    out/mics --from monday.txt musical.show > tuesday.txt

Just before its table of scenes, tuesday.txt says what to do:

    Retunes: 1, the fewest for a clean plan.
      Pieter: 606.750 to 609.000 (old setting not allowed)

Retune Pieter's pack and receiver, and use tuesday.txt from now on, for its spares and for the next
change. The bracket marks an old setting that's off its unit's steps or not permitted, which always
counts as a retune. The page that you give back may be clean or not, but it has to be whole, from its
verdict to its Distances line.

If a pack isn't where the page says, perhaps because it went to a spare, add a line to the show. It
overrides the page, so take it out once that pack has been retuned. It works without `--from` too.

    now Thandi: 610.850

The page and the `now` lines together give today's settings. A microphone that's in neither is listed
as new, as in `Dee: new, on 608.000`, and isn't counted as a retune. One that's on the page but no
longer in the show gets a note to keep it switched off.

If you can't get at a pack, list it on a `keep` line. There may be several, anywhere in the show.

    keep: Thandi, Sipho

A kept pack stays on today's setting, even if that leaves a clash, and the page names it on a Kept
line. The others are planned around it, and it gets its spares, clashes and notes as usual. Only the
show says who is kept, so a page's Kept line doesn't carry over with `--from`. When you cut a noisy
range out of a permit, leave in the setting of any pack that has to stay there.

"The fewest for a clean plan" and "no clean plan exists" speak of every plan, even one that moves a
kept pack. Where moving one would help, or the search couldn't rule that out, you get these instead:

    Retunes: 2. It can't be fewer without moving a kept pack.

    NOT CLEAN: every plan that leaves the kept packs alone has a clash.

To see what moving a pack would gain, take it off its `keep` line and run again.

## How a plan is chosen

In each scene, these signals from live microphones a, b and c have to keep their distance from every
other live microphone. A line in the show such as `distance 2a-b: 150 kHz` changes one, and `0 kHz`
turns its check off.

| Signal | What it is | Distance |
|-|-|-:|
| `direct` | a itself | 350 kHz |
| `2a-b` | the usual ghost | 100 kHz |
| `a+b-c` | a ghost of three | 50 kHz |
| `3a-2b` | a weaker ghost | 50 kHz |
| `a-b`, `2a`, `3a` | ghosts that matter when VHF and UHF units are mixed | 50 kHz |

A negative result counts as its opposite, and so `a+b`, `2a+b` and `a+b+c` are covered too.

A clean plan comes first, then less harm, and then fewer retunes. Harm goes by the direct clashes
first. Each counts once, or twice if its gap is under half the direct distance, three times under a
quarter, and four under an eighth. Less harm is a lower count, and then fewer clashes in the list.

If the search couldn't rule out fewer retunes, the page says `Retunes: 2. A higher --effort might find
fewer.` With no clean plan it says just `Retunes: 2.` No pack is retuned just to stop sharing a channel.

A pack can't move if it's kept, or has just one allowed channel. A clash that's wholly among such packs
is listed, but the others are planned as well as if it weren't checked, even in its own scene.

Microphones are a group if scenes link them, directly or through others. Each group comes out as well
as in a show of its own, at the same effort, and shared channels are then moved apart, or noted, across
groups. Each group may take the time that the effort allows. With today's settings it may take twice
that, even if it was instant without them.

## The fine print on a show's file

A unit's channels are single frequencies, stepped ranges, or both. Frequencies are in MHz, but steps
and distances have to say kHz or MHz.

The program knows nothing of the law, so enter the ranges that you're permitted to use. A setting may
be at the very end of a range, so narrow the range if the whole signal has to fit inside it, as
examples/musical.show does by 100 kHz at both ends. If microphones overlap during a scene change, add
a scene for that moment.

A permit may have a label before its colon, but labels can't hold ranges. A permit is refused if a
number (with or without kHz or MHz), "to" and a number come anywhere before its last colon, as in
`permit 606 to 614 except: 608 to 609`, or even `permit TV 38 to 40: 606 to 630`. To leave a gap, list
the ranges on each side of it.

`#` starts a comment anywhere, so no name can have one. A scene's line is refused if its comment has a
colon, as in `scene Act 1: # 3 Opening: Ann, Bo`, since that may be hiding the cast. So is any line
that has text before its `#` and a colon only after it, as in `mic Handheld #1: 863`.

A `keep` line is refused if it lists nobody, has a label before its colon, or names a microphone that's
unknown, new or already kept. It's also refused if that microphone's setting is off its steps or not
permitted.

Other slips may pass. For example, `permit except: 608 to 609` permits that range, and
`keep: Ann # wig, Cas` keeps only Ann. So check the settings against your permits, the Live column
against your scenes, and the Kept line against the packs that have to stay.

## What is proved and what is only tested

The proofs cover what happens after the show and any earlier page have been read, and before the plan
is put into words. Reading and wording are only tested.

**These are proved** of every plan that's made:
- Every setting and spare is on its unit's tuning steps and inside a permitted range.
- A plan is called clean exactly when every signal above keeps its distance in every scene.
- The verdict is that no clean plan exists only if no choice of permitted channels is clean.
- That's always the verdict if two or three microphones of one scene can't keep the direct distance
  apart on their permitted channels.
- A microphone that moves to one of its spares is in no clash, if the others stay where they are.
  A clean plan is then still clean.
- A spare gets a note exactly when it's less than the direct distance from another microphone's
  setting, and the note names just those microphones.
- Each microphone's row is made from its own name, setting and spares.
- The list of clashes has every clash and nothing else. Each one has just the scenes in which all of
  its microphones are live, and there's at least one.
- An equation's terms come from the clash's own microphones, and add up to the ghost's frequency.
- The retunes are called the fewest only if your plan is clean, and no clean plan has fewer.
- They're always called the fewest if your plan is clean, and retunes no microphone whose old setting
  is still allowed.
- The list of retunes has exactly the microphones that are new or whose settings differ from today's,
  once each and in the show's order. The count leaves out the new ones.
- If no microphone is new, and today's settings are allowed and clean, nothing is retuned, at any
  effort.
- Every kept microphone stays on today's setting, and the Kept line has just the kept ones. All of the
  above holds with them too, so none of their clashes is left out.
- "Every plan that leaves the kept packs alone has a clash" and "It can't be fewer without moving a
  kept pack" are only said when they're true, and never of a show that keeps nobody.

Each run also checks its settings and spares, and it's proved that those two checks never fail. That
isn't a promise that every run ends with a plan. Nothing rules out a crash elsewhere, or running out
of memory on a huge show.

**These are only tested:**
- The show is read correctly, including its `now` and `keep` lines. Generated shows are typed in kHz
  and MHz, with varied spacing, case and order of lines, and have to read back the same. With a stray
  colon, `#` or line break of the kinds that this file and NOTES.md give, they have to be refused or
  read whole.
- An earlier page is read correctly, and its names are matched. Generated pages, with awkward names,
  have to read back as their settings, and a clean one that's given back with its show has to retune
  nothing.
- The page says what the plan does, in the right order, and its Kept line, scene table, notes and exit
  code are right. For generated shows of up to ten microphones, the printed page is read back and
  compared with the plan, and with clashes and notes that are worked out separately.
- A clean plan and spares are found where they exist. On small shows, that's compared with trying every
  choice. The search may give up, and then says so.
- A plan does without direct clashes where that's possible, and a microphone moves off a shared channel
  if it has a free one. Both are tried on small generated shows.
- Any effort finds the fewest retunes, and says so, if at most one microphone has to be set. So does the
  default effort for up to six microphones of ten channels each. That's tried on generated shows, and
  on the small ones it's compared with trying every plan.
- Today's settings never cost a clean plan, a plan is never more harmful than today's if every
  microphone could stay, and putting any one retuned microphone back would be forbidden or more harmful.
  Generated shows are checked against clashes that are counted separately.
- The others are planned around the kept microphones, which still get their spares. On small generated
  shows, trying every plan also checks that the default effort tells whether moving a kept one would
  help.
- Harm is counted as this file says. It's compared with a count that's worked out separately.
- Each group comes out as well as in a show of its own, keeping a pack is no more harmful than giving it
  only that channel, and a clash among packs that can't move changes no other setting. Generated shows
  are planned both ways and compared.
- The same show gets the same page as it did before. A few crowded shows are held to their old pages.

Nothing promises that a plan with clashes is the best possible. It may have more clashes than it
needs, even direct ones, and more retunes.

## Finding your way in the code

Start with src/plan.stet, which decides what's said of a plan and has the main claims. It gets its
settings from searches.stet, and effort.stet says how long each search may take.

A module's tests are beside it, and those that run the whole command are in src/main.tests and
src/command/. The model of the rules, the generators of shows and the other shared helpers are in
src/testing/. The scripts in test/ run the built program on crowded and very large shows. To check a
change, run `stet prove --thorough` and then `stet test --thorough --scripts`.
