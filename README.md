# Microphones That Don't Clash

Wireless microphones mix, and make ghost signals at frequencies such as twice one minus another.
`mics` gives each microphone a frequency that keeps clear of the others and their ghosts in every
scene. It prints the settings, spare channels, and the equation behind any clash that remains.

    stet release -o out/mics
    out/mics examples/musical.show

`--effort N` searches for longer (10 by default, or about five seconds for each crowded group), and
`--spares N` lists up to N spares for each microphone (3 by default). `--from FILE` starts from a page
that it printed earlier. The exit code is 0 for a clean plan, 1 if clashes remain, 2 for a mistake in
the show, that page or the command, and 3 if output was lost.

## Describing a show

    # Frequencies are in MHz. Steps and distances need their unit, kHz or MHz.
    permit: 606 to 614, 863 to 865

    # A unit's channels are single frequencies, stepped ranges, or both.
    mic Thandi: 606 to 630 step 25 kHz
    mic Sipho: 863.1, 863.9, 864.5
    mic Narrator: 863.5

    scene Opening: Narrator, Thandi
    scene Finale: Thandi, Sipho, Narrator

    distance 2a-b: 150 kHz

The program knows nothing of the law, so enter the ranges that you're permitted to use. A setting may
be at the very end of a range, so narrow the range if the whole signal has to fit inside it, as
examples/musical.show does by 100 kHz at both ends. If microphones overlap during a scene change, add
a scene for that moment.

A permit may have a label before its colon, but labels can't hold ranges. A permit is refused if a
number (with or without kHz or MHz), "to" and a number come anywhere before its last colon, as in
`permit 606 to 614 except: 608 to 609`, or even `permit TV 38 to 40: 606 to 630`. To leave a gap, list
the ranges on each side of it.

`#` starts a comment, so it can't be part of a name. A scene's line is refused if its comment has a
colon, as in `scene Act 1: # 3 Opening: Ann, Bo`, since that may be hiding the cast. So is any line
that has text before its `#` and a colon only after it, as in `mic Handheld #1: 863`.

Other slips may pass, so check the settings against your permits, and the Live column against your
scenes.

In each scene, these signals from live microphones a, b and c have to keep their distance from every
other live microphone. A `distance` line changes one, and `0 kHz` turns its check off.

| Signal | What it is | Distance |
|-|-|-:|
| `direct` | a itself | 350 kHz |
| `2a-b` | the usual ghost | 100 kHz |
| `a+b-c` | a ghost of three | 50 kHz |
| `3a-2b` | a weaker ghost | 50 kHz |
| `a-b`, `2a`, `3a` | ghosts that matter when VHF and UHF units are mixed | 50 kHz |

A negative result counts as its opposite, and so `a+b`, `2a+b` and `a+b+c` are covered too.

## Groups

Microphones are a group if scenes link them, directly or through others. Each group comes out as well
as in a show of its own, at the same effort, and each may take the time that the effort allows.
Microphones outside a group never add to its harm or, at equal harm, to its retunes. Shared channels
are still moved apart, or noted, across groups.

## Spares

A spare may be on the channel of a microphone that's never live with its own. Each spare that's less
than the direct distance from another microphone's setting gets a note:

    Note: Ann's spare 864.900 takes turns on a channel with Bo, Cas. Switch one off before the other goes on.

## Retuning as few packs as possible

On Monday, keep the page that you tune the packs from:

    cp examples/musical.show musical.show
    out/mics musical.show > monday.txt

On Tuesday there's noise around 606.8 MHz, where Pieter is. Cut that out of the show's first permit:

    permit Gap between TV stations: 606.1 to 606.6, 607 to 613.9

Then give Monday's page back. Save the new one under another name, since `>` empties its file first.

    out/mics --from monday.txt musical.show > tuesday.txt

Just before its table of scenes, tuesday.txt says what to do:

    Retunes: 1, the fewest for a clean plan.
      Pieter: 606.750 to 609.000 (old setting not allowed)

Retune Pieter's pack and receiver, and use tuesday.txt from now on, for its spares and for the next
change. The bracket marks an old setting that's off its unit's steps or not permitted.

If a pack isn't where the page says, perhaps because it went to a spare, add a line to the show. It
overrides the page, so take it out once that pack has been retuned. It works without `--from` too.

    now Thandi: 610.850

A microphone with neither is listed as new, as in `Dee: new, on 608.000`, and isn't counted. One that's
on the page but no longer in the show gets a note to keep it switched off. The page may be clean or
not, but it has to be whole, from its verdict to its Distances line.

A clean plan comes first, and then the fewest retunes, so a run may take twice as long. If the search
couldn't rule out fewer, the paragraph begins `Retunes: 2. A higher --effort might find fewer.` With
no clean plan it begins `Retunes: 2.`, and less harm comes before fewer retunes. No pack is retuned
just to stop sharing a channel.

## Leaving some packs where they are

If you can't get at a pack, list it on a `keep` line. There may be several, anywhere in the show.

    keep: Ann, Cas

Each stays on today's setting, from its `now` line or from `--from`, even if that leaves a clash. The
others are planned around it, and it gets its spares, clashes and notes as usual. Keeping a pack is
never more harmful than giving it only that channel.

    Retunes: 1, the fewest for a clean plan.
      Bo: 607.000 to 610.700
    Kept: Ann, Cas

Only the show says who is kept, so a page's Kept line doesn't carry over with `--from`.

A `keep` line is refused if it lists nobody, has a label before its colon, or names a microphone that's
unknown, new or already kept. So it is if that microphone's setting is off its steps or not permitted.
When you cut a noisy range out of a permit, leave in the setting of any pack that has to stay there.

"The fewest for a clean plan" and "no clean plan exists" still speak of every plan, even one that moves
a kept pack. Where moving one would help, or the search couldn't rule that out, you get these instead:

    Retunes: 2. It can't be fewer without moving a kept pack.

    NOT CLEAN: every plan that leaves the kept packs alone has a clash.

To see what moving a pack would gain, take it off its `keep` line and run again.

## When there's no clean plan

The first line says whether none exists, or whether the search gave up. If two or three microphones of
one scene can't keep the direct distance apart on their permitted channels, it says that none exists,
at any effort. Either way you get the least harmful plan that it found, with each clash like this:

    2 × Bongani (607.000) - Ann (606.000) = 608.000
      is 50 kHz from Cas (608.050) and needs 100 kHz, in Trio; Finale

Switching off any one of those microphones in those scenes removes that clash.

Harm goes by the direct clashes first. Each counts once, or twice if its gap is under half the direct
distance, three times under a quarter, and four under an eighth. Less harm is a lower count, and then
fewer clashes in the list. Retunes come last. A plan with clashes still may not be the best there is.

A pack can't move if it's kept, or has just one allowed channel. A clash that's wholly among such packs
is listed, but the others are planned as well as if it weren't checked, even in its own scene.

## How sure it is

The proofs cover what happens after the show and any earlier page have been read, and before the plan
is put into words. Reading and wording are only tested.

**Proved,** of every plan that's made:
- Every setting and spare is on its unit's tuning steps and inside a permitted range.
- A plan is called clean exactly when every signal above keeps its distance in every scene.
- The verdict is that no clean plan exists only if no choice of permitted channels is clean.
- That's always the verdict if two or three microphones of one scene can't keep the direct distance
  apart on their permitted channels.
- A microphone that moves to one of its spares is in no clash, if the others stay where they are.
  A clean plan is then still clean.
- A spare gets a note exactly when it's less than the direct distance from another microphone's
  setting, and the note names just those microphones.
- Each microphone's row is made from its own name, setting and spares.
- The list of clashes has every clash and nothing else. Each one has just the scenes in which all of
  its microphones are live, and there's at least one.
- An equation's terms come from the clash's own microphones, and add up to the ghost's frequency.
- The retunes are called the fewest only if your plan is clean, and no clean plan has fewer.
- They're always called the fewest if your plan is clean, and retunes no microphone whose old setting
  is still allowed.
- The list of retunes has exactly the microphones that are new or whose settings differ from today's,
  once each and in the show's order. The count leaves out the new ones.
- If no microphone is new, and today's settings are allowed and clean, nothing is retuned, at any
  effort.
- Every kept microphone stays on today's setting, and the Kept line has just the kept ones. All of the
  above holds with them too, so none of their clashes is left out.
- "Every plan that leaves the kept packs alone has a clash" and "It can't be fewer without moving a
  kept pack" are only said when they're true, and never of a show that keeps nobody.

Each run also checks its settings and spares, and it's proved that those two checks never fail. That
isn't a promise that every run ends with a plan. Nothing rules out a crash elsewhere, or running out
of memory on a huge show.

**Only tested:**
- Reading the show, including its `now` and `keep` lines. Generated shows are typed with varied units,
  spacing, case and order of lines, and have to read back the same. With a stray colon, `#` or line
  break of the kinds that this page and NOTES.md give, they have to be refused or read whole. Other
  slips may pass.
- Reading an earlier page, and matching its names. Generated pages, with awkward names, have to read
  back as their settings, and a clean one that's given back with its show has to retune nothing.
- Turning the verdict, rows, retunes, clashes and notes on spares into text and putting them in order,
  and the Kept line, scene table, other notes and exit code. For generated shows of up to ten
  microphones, the printed page is read back and compared with the plan, and with clashes and notes
  that are worked out separately.
- Finding a clean plan and spares where they exist, which is compared with trying every choice on
  small shows. The search may give up, and then says so.
- Doing without direct clashes where that's possible, and moving a microphone off a shared channel
  if it has a free one. Both are tried on small generated shows.
- Finding the fewest retunes at any effort if only one microphone has to be set, and at the default
  effort for up to six microphones of ten channels each. That's tried on generated shows, and on the
  small ones it's compared with trying every plan.
- That today's settings never cost a clean plan, that a plan is never more harmful than today's if
  every microphone could stay, and that no single retune could be undone without more harm. Generated
  shows are checked against clashes that are counted separately.
- Planning around kept microphones, and finding their spares. On small generated shows, trying every
  plan also checks that the default effort tells whether moving a kept one would help.
- The count of harm, which is compared with one that's worked out separately.
- That each group comes out as well as in a show of its own, that keeping a pack is no more harmful
  than giving it only that channel, and that a clash among packs that can't move changes no other
  setting. Generated shows are planned both ways and compared.

Nothing promises that a plan with clashes is the best possible. It may have more clashes than it
needs, even direct ones, and more retunes.
