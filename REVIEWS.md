# Reviews

## 2027-01-08, after "Leave some packs where they are"

One bug was found. Nothing that was tried broke any of the twelve rules in NOTES.md.

### Tried
- 2,000 generated shows of three to six microphones, with kept, new and forbidden settings, VHF with
  UHF, and changed distances, at efforts 0 and 10. Each page was compared with a separate program that
  tries every plan, and was then given back with `--from`. No verdict, count, equation, spare, note on
  a spare or Kept line was wrong.
- About 300 shows of up to 24 microphones, with and without a clash between two more that are kept.
- Malformed `keep` lines, and 28 awkward names, such as the page's own headings, emoji and Persian.
- A page cut at every character, doubled, with CR LF or a byte-order mark, by a link and by a pipe.
- 300 microphones, 500 scenes, 1 Hz steps, 32 kept packs on one channel, and `--spares 255`. None took
  over 13 seconds at the default effort.

### Bug: one direct clash that can't be helped brings on others that can

    permit: 606 to 608.45, 173.8 to 175
    mic M1: 606 to 630 step 25 kHz
    mic M2: 606 to 630 step 25 kHz
    mic M3: 606 to 630 step 25 kHz
    mic M4: 606 to 630 step 25 kHz
    mic M5: 606 to 630 step 25 kHz
    mic M6: 606 to 630 step 25 kHz
    mic M7: 606 to 630 step 25 kHz
    mic M8: 606 to 630 step 25 kHz
    scene Finale: M1, M2, M3, M4, M5, M6, M7, M8
    mic Ann: 174.1, 175
    mic Bo: 174.4, 175
    scene Duet: Ann, Bo
    now Ann: 174.1
    now Bo: 174.4
    keep: Ann, Bo

**The right answer** has one direct clash, Ann's with Bo. They share no scene or band with the other
eight, which fit 350 kHz apart from 606.000 up. The ticket says that the others are planned "with the
usual priorities", and README.md and NOTES.md put fewer direct clashes before any number of ghosts.
Without the `keep` line, the program does space the eight out, and has no direct clash.

**The program** puts two of the Finale's microphones on the very same frequency:

    M4 (606.450)
      is 0 kHz from M7 (606.450) and needs 350 kHz, in Finale

At `--effort 100` it does the same to M1 and M8. With 23 such microphones and a permit of 606 to 614,
it does so to two pairs, at both efforts. It also happens with no `now` or `keep` lines, if Ann and Bo
have one channel each: M5 and M6 are then 200 kHz apart.

The extra clashes are all listed, and it was only seen in very full bands. README.md doesn't promise
the best plan. This counts as a bug because the first priority is lost in a scene that the kept packs
have nothing to do with, and ten times the effort doesn't help.

### For the owner to decide
README.md or NOTES.md allows each of these, but each could hurt.

1. **A clash between kept packs can multiply the other retunes.** Take Ann and Bo as above, and
   `permit: 606 to 607.45, 608.05 to 616, 173.8 to 175`. Before them, list twelve microphones like M1,
   in one scene, now on 606, 606.35, 606.8, 607.35, 607.75, 608.25, 608.85, 610.65, 611.5, 612.2, 613.35
   and 614.65. Two retunes make that scene clean (606.35 to 615.85, and 607.75 to 615.1), as the program
   finds without `keep`. With it, the page says `Retunes: 8.`, with no hint that fewer would do or
   that a higher effort might help. `--effort 100` finds 3. Many retunes were the ticket's complaint.
2. **A plan with clashes may have more ghosts than it needs,** even in a small show at the default
   effort. Two of the 2,000 did: five clashes where three would do, and four where two would.
3. **A permit's label can reverse its meaning.** `permit except: 608 to 609` and
   `permit 606-614 except: 608 to 609` both permit 608 to 609. Each gave a CLEAN page with a setting
   inside that range, and no warning.
4. **A slip can drop a microphone from a scene.** `scene Duet: Ann and Bo: Bo` has only Bo live, and is
   CLEAN with both on 607.000. `scene Ann, Bo:` is an empty scene. The Live column shows it.
5. **A comment can drop a pack from a `keep` line.** `keep: Ann # wig, Cas` retuned Cas. The Kept line
   shows it.
6. **A row that's deleted from a page isn't noticed.** That microphone is listed as new, so moving it
   wouldn't count as a retune.
7. **Two spares may clash with each other.** Two microphones of one scene were both offered 864.900.
   Only the general line under the table warns against using both.
8. **"A higher --effort might find one" may be a vain hope.** Seven microphones of one scene in 863 to
   865 get it, though they need 2.1 MHz. So can a ghost among kept packs alone, at `--effort 0`.
9. **Noise on a kept pack's own channel gives no plan at all,** once it's cut out of the permit, since
   the `keep` line is refused. This is the first open question in NOTES.md.

## 2027-01-08, a second review of the same code

Two more bugs were found. Each gives a NOT CLEAN page for a show that has a clean plan. The clashes
are listed, and neither breaks any of the twelve numbered rules in NOTES.md.

### Tried
- 200 shows of 8 to 24 mismatched units in up to 15 scenes, and 300 that were built around a known
  clean plan, which was always found.
- About 2,500 shows with a clean plan, run again beside microphones that have nothing to do with them.
  Only two lost it, and bug 1 is cut down from one of those.
- A few hundred crowded shows with kept packs, against the same with one-channel units (bug 2).
- 400 shows of 8 to 16 microphones with some out of place, against clashes that were counted
  separately. No plan had a needless retune, left a free channel unused in a clash, or was more harmful
  than today's or a fresh one. Dividing and reordering the permits changed no page.
- 266 invisible, spacing and combining characters at the start, middle and end of a name. Every show
  that was accepted read its own page back.
- Odd options and paths, a closed output, and the program piped into itself.
- 321 listed channels for each unit, 200 permits, overlapping ranges, and 64 microphones in 60 scenes
  of 56. That last took 24 seconds with `--from`, and no other run among these took over 14.

### Bug 1: packs that are never switched on cost the others their clean plan

    permit: 863 to 865, 173.8 to 175
    mic Ann: 863 to 865 step 25 kHz
    mic Bo: 863 to 865 step 25 kHz
    mic Cas: 863.3, 864.35, 864.6, 864.9
    mic Dee: 863 to 865 step 25 kHz
    mic Eve: 863 to 865 step 25 kHz
    mic Fay: 863 to 865 step 25 kHz
    mic Gus: 863 to 865 step 25 kHz
    scene One: Cas, Fay, Gus
    scene Two: Ann, Bo, Cas, Eve, Fay
    scene Three: Bo, Dee, Eve, Fay, Gus
    scene Four: Ann, Cas, Dee, Eve
    mic V1: 173.8, 174.1, 174.5, 175
    mic V2: 173.8, 174.1, 174.5, 175
    mic V3: 173.8, 174.1, 174.5, 175
    mic V4: 173.8, 174.1, 174.5, 175
    mic V5: 173.8, 174.1, 174.5, 175

**The right answer** is CLEAN. V1 to V5 are in no scene, so their settings can't matter. Without
them, the program takes under a tenth of a second to put Ann to Gus on 863.5, 863.85, 864.6, 864.25,
863, 865 and 863.35. Given those as `now` lines, it calls the whole show clean.

**The program** says `NOT CLEAN: no clean plan was found`, with two clashes, one of them this:

    2 × Fay (863.350) - Eve (863.000) = 863.700
      is 0 kHz from Dee (863.700) and needs 100 kHz, in Three

At `--effort 100` it takes a minute, and still has two. Three idle packs are enough at the default
effort, and leave four clashes. Eight UHF units in a scene of their own had the same effect.

README.md lets the search give up, and this was rare. It counts as a bug because a minute's work misses
what takes a moment, in a show of a youth theater's size, and nothing points to the idle packs. Unlike
the first review's bug, it needs no clash that can't be helped.

### Bug 2: keeping a pack loses a clean plan that leaves it where it is

    permit: 606 to 615
    mic M1: 606 to 630 step 25 kHz
    # ... and the same line for each of M2 to M13
    scene Finale: M1, M2, M3, M4, M5, M6, M7, M8, M9, M10, M11, M12, M13
    now M1: 613
    keep: M1

**The right answer** is CLEAN. NOTES.md says that "the search goes as if each kept microphone had only
today's channel", and that of such a show, "the plan is clean if the same effort finds a clean plan
without" today's settings. With `mic M1: 613` and no `keep` line, the default effort does find one,
with or without the `now` line. Without it, that takes under a second.

**The program** takes ten seconds to say `NOT CLEAN: no clean plan was found`:

    3 × M12 (608.000) - 2 × M3 (606.000) = 612.000
      is 0 kHz from M2 (612.000) and needs 50 kHz, in Finale

It's also NOT CLEAN with both `mic M1: 613` and `keep: M1`, where keeping rules out nothing.
`--effort 20` finds a clean plan. The same happens with M1 on 609, and it was only seen in shows
that barely fit. With a permit of 606 to 614 and M1 on 607, keeping gives six clashes and the
one-channel show five, though NOTES.md says "never more harmful".

### For the owner to decide
1. **Giving a page back can put two live microphones on the very same frequency.** Take seven units of
   `863 to 865 step 25 kHz` in one scene, with that permit. The first page has one direct clash, 200 kHz
   apart, and 24 ghosts. Given back with nothing changed, it retunes three packs and puts M3 and M4
   both on 863.000, with 6 ghosts. Twelve units get five such pairs, where the first page had none
   closer than 175 kHz. NOTES.md counts direct clashes "however close" with today's settings, but
   without them the search takes a closer one to be worse. Two on one frequency can't be used at all.
2. **`--from` may be given twice,** with no complaint, and the first page is then ignored.
