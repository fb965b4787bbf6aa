# Notes

## Rules that must always hold
1. Every frequency that I'm given, as a setting or a spare, is on that unit's tuning steps and inside
   a range that I'm permitted to use.
2. A plan is called clean only if every checked combination keeps the required distance.
3. Microphones are never blamed for a clash unless one scene has all of them switched on.
4. Every clash that remains is shown to me, even a kept pack's, with an equation that adds up.
5. Moving one microphone to one of its spares never gives it a clash. A listed spare has a note exactly
   when it's less than the direct distance from another microphone's setting.
6. I'm told that no clean plan exists, or that none has fewer retunes, only if that's so, and that
   stays proved.
7. The retunes that are listed are exactly the microphones whose settings differ from today's.
8. A clean page, given back with its unchanged show, retunes nothing, unless a `now` line overrides it.
9. Every pack that the page calls kept is on today's setting, and keeping it is never more harmful than
   giving it only that channel.
10. Microphones outside a group never add to its harm or, at equal harm, to its retunes.
11. Yesterday's show, with the same options and settings to start from, gets yesterday's page, even if
    it's crowded.

## Other rules

### Reading a show
- A unit's steps count up from the low end of its range, and the high end needn't be on a step.
- Frequencies are exact to 1 Hz and go up to 3,000 GHz, where radio ends. Nothing is rounded.
- Permits add up. They may overlap, and how they're ordered or divided doesn't change the plan.
- Lines may come in any order, and names ignore case. Extra spaces around a number, a unit or a keyword
  are ignored. Lines end in LF or CR LF, and any other break inside one is refused.
- A show is refused, one mistake at a time, if it has no permit, microphone or scene, if a microphone
  has no permitted channel, or if a name is unknown or repeated, even within one `keep` line. A kept
  microphone that's new or can't stay is reported after any other mistake in the show or the page.
- A decimal comma, as in 863,1, is refused, so that it can't be read as a list. But in a scene or on a
  `keep` line, `1,2` lists two names.
- A line's list starts after its last colon, so a scene can be called "Act 1: Dawn". A scene is
  refused if that would leave out a microphone that's listed after an earlier colon.
- A comment on a scene's line can't begin with a digit right after its `#`, since "#3" is likelier
  to be a song or a microphone. A comment after a `mic` or `keep` line's list may be anything.

### Reading an earlier page
- `--from` takes a file, and not `-`.
- A page is refused if anything but blank lines comes before or after it, if a setting is out of line
  with its heading, or if it has a name twice. Line endings and spaces at the end of a line don't
  matter, and it counts as whole without its retunes or notes.
- Only its names and settings are used, so a row that was deleted by hand looks new. A page that has
  none of the show's names is no mistake.

### Clashes
- A microphone has one frequency for the whole show, and isn't retuned between scenes.
- A gap of exactly the required distance is far enough. The default distances are rules of thumb for
  analog microphones.
- A switched-off microphone's receiver doesn't count. A ghost can still open it, so its fader has to
  be down.
- A ghost isn't compared with its own sources. That's left to another check, and its distance. For
  example, 2a-b is as far from a as b is, so only the direct distance keeps them apart.
- Each clash is printed once, with all its scenes, and does no more harm than if it were in one. If one
  of its scenes has a semicolon in its name, each gets a line. One coincidence can hit several
  microphones, and then it's a clash for each.
- A microphone that's in no scene gets a setting and a note. A scene may be empty.

### Shared channels and spares
- The plan moves microphones off a shared channel where a free channel allows. With today's settings,
  it moves only one that's new or is being retuned anyway.
- Moving two groups apart changes neither's harm or retunes, even for the better, since more
  microphones could then take that away. So one that's in a clash isn't moved for this. With today's
  settings, nor is one whose move would give another a free channel or a way back. They get the note.
- Spares are at least the direct distance from their microphone's setting and from each other.
- A spare's note names the microphones in the show's order, even those in no scene. These notes follow
  all the others, in the order of the microphones and then of their spares. Two spares that are close
  to each other get no note.

### What the search finds
- Without today's settings, any change to the show may move every setting.
- Where clashes remain, the search spends a moment on the direct ones even at `--effort 0`. With today's
  settings, a very large show may take some seconds more than its effort allows, even at 0.
- At `--effort 0` without today's settings, a ghost among packs that can't move isn't enough to be told
  that no clean plan exists. Otherwise it is.
- With today's settings, the plan is never more harmful than the same effort's plan without them, and a
  microphone is never left in a clash if it has a free channel to go to.
- The search goes as if each kept microphone had only today's channel, and the rules on what it finds
  are about that show. So a kept microphone may be left in a clash although it has a spare.
- Ruling out a clean plan, or one with fewer retunes, that moves a kept microphone takes a second
  search, within its group's time. At the default effort it's exact for up to six microphones of ten
  channels each.
