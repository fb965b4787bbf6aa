# Notes

## Open questions about the spec
None.

## Rules that must always hold
1. Every frequency that I'm given, as a setting or a spare, is on that unit's tuning steps and inside
   a range that I'm permitted to use.
2. A plan is called clean only if every checked combination keeps the required distance.
3. Microphones are never blamed for a clash unless one scene has all of them switched on.
4. Every clash that remains is shown to me, with an equation that adds up.
5. Moving one microphone to one of its spares never gives it a clash.
6. I'm told that no clean plan exists only if that's so, and that stays proved.
7. A listed spare has a note exactly when it's less than the direct distance from another
   microphone's setting.
8. I'm told that the retunes are the fewest only if no clean plan has fewer, and that stays proved.
9. The retunes that are listed are exactly the microphones whose settings differ from today's.
10. A clean page, given back with its unchanged show, retunes nothing, unless a `now` line overrides it.
11. Every pack that the page calls kept is on today's setting.
12. Keeping a pack never hides a clash that it's in.
13. Keeping a pack is never more harmful than giving it only that channel.
14. Microphones outside a group never add to its harm or, at equal harm, to its retunes.

## Other rules
- Every combination up to the third order is checked, and the fifth-order 3a-2b. The default
  distances are rules of thumb for analog microphones.
- A microphone has one frequency for the whole show, and isn't retuned between scenes.
- A switched-off microphone's receiver doesn't count. A ghost can still open it, so its fader has to
  be down.
- Only a signal's center has to be inside a permitted range.
- A spare is another channel that one microphone can move to, with no clash of its own, while all the
  others stay where they are. It may be on the channel of one that it's never live with.
- A spare's note names every microphone that's set too close to it, in the show's order, even those in
  no scene. These notes follow all the others, in the order of the microphones and then of their
  spares. Two spares that are close to each other get no note.
- A ghost isn't compared with its own sources. That's left to another check, and its distance. For
  example, 2a-b is as far from a as b is, so only the direct distance keeps them apart.
- A gap of exactly the required distance is far enough.
- The same show, today's settings and effort always get the same plan. Without today's settings, any
  change to the show may move every setting.
- Permits add up. They may overlap, and how they're ordered or divided doesn't change the plan.
- Where clashes remain, the search spends a moment on the direct ones even at `--effort 0`.
- Each clash is printed once, with all its scenes. One coincidence can hit several microphones, and
  then it's a clash for each. If one of its scenes has a semicolon in its name, each gets a line.
- Microphones that are never live together may share a channel. The plan moves them apart where a
  free channel allows, and prints a note for those that still share. With today's settings, it moves
  only one that's new or is being retuned anyway.
- Moving two groups apart changes neither's harm or retunes, even for the better, since more
  microphones could then take that away. So one that's in a clash isn't moved for this. With today's
  settings, nor is one whose move would give another a free channel or a way back. They get the note.
- A microphone that's in no scene gets a setting and a note. A scene may be empty.
- Spares are at least the direct distance from their microphone's setting and from each other.
- A unit's steps count up from the low end of its range, and the high end needn't be on a step.
- Frequencies are exact to 1 Hz and go up to 3,000 GHz, where radio ends. Nothing is rounded.
- Lines may come in any order, names ignore case, and `#` starts a comment anywhere. A permit may
  have a label before its colon. Extra spaces around a number, a unit or a keyword are ignored.
- A comment on a scene's line can't begin with a digit right after its `#`, since "#3" is likelier
  to be a song or a microphone. Lines end in LF or CR LF, and any other break inside one is refused.
- A show is refused, one mistake at a time, if it has no permit, microphone or scene, if a microphone
  has no permitted channel, or if a name is unknown or repeated. A decimal comma, as in 863,1, is
  refused too, so that it can't be read as a list.
- A line's list starts after its last colon, so a scene can be called "Act 1: Dawn". A scene is
  refused if that would leave out a microphone that's listed after an earlier colon.

## Other rules, with today's settings
- They come from `now` lines, and for the other microphones from the page that `--from` names. One
  with neither is new, and costs nothing. One whose old setting isn't allowed counts as a retune.
- Each group may take twice the time that the effort allows, even if it was instant without them. A
  very large show may take some seconds more, even at `--effort 0`.
- Clean comes first, then less harm, and then fewer retunes. A clash that's in several scenes does no
  more harm than if it were in one.
- The plan is clean if the same effort finds a clean plan without them, and is never more harmful than
  that effort's plan. Nor is it more harmful than today's, if every microphone could stay.
- Any effort finds the fewest retunes, and says so, if a clean plan needs at most one microphone set.
  So does the default effort, for up to six microphones of ten channels each.
- Putting any one retuned microphone back would be forbidden or more harmful.
- A clean plan that retunes only those whose old settings aren't allowed is called the fewest.
- A microphone is never left in a clash if it has a free channel to go to.
- A page is refused if it lacks its verdict, either table, its list of clashes if it's not clean, or
  its Distances line. So it is if anything but blank lines comes before or after it, if a setting is
  out of line with its heading, or if it has a name twice. Line endings and spaces at the end of a line
  don't matter. Only its names and settings are used, so a row that was deleted by hand looks new.
- A page that has none of the show's names is no mistake. Every microphone is then new, and each of
  the page's gets the note that it's no longer in the show.
- `--from` takes a file, and not `-`.

## Other rules, with kept microphones
- Keeping comes before everything else. The search goes as if each kept microphone had only today's
  channel, and the rules above on what it finds are about that show. So a kept microphone may be left
  in a clash although it has a spare.
- Ruling out a clean plan, or one with fewer retunes, that moves a kept microphone takes a second
  search, within its group's time. At the default effort it's exact for up to six microphones of ten
  channels each.
- A name that's twice on one `keep` line is already kept. `keep: 1,2` lists two names, as in a scene,
  but its comment may be anything, as on a `mic` line.
- A kept microphone that's new or can't stay is reported after any other mistake in the show or the page.
