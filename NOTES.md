# Notes

## Open questions about the spec
- **Which combinations, and how far?** The spec names only "twice one minus another", and no
  distance. The program checks every combination up to the third order, and the fifth-order 3a-2b.
  The default distances are rules of thumb for analog microphones, and a show can change each one.
- **Is a microphone retuned between scenes?** Taken as no. It has one frequency for the whole show,
  and that frequency is checked scene by scene.
- **Does a switched-off microphone's receiver count?** Taken as no, since its microphone may not be
  blamed. A ghost can still open that receiver, so its fader has to be down.
- **What is a spare channel?** Taken as another channel that one microphone can move to, with no
  clash of its own, while all the others stay where they are.

## Rules that must always hold
1. Every frequency that I'm given, as a setting or a spare, is on that unit's tuning steps and inside
   a range that I'm permitted to use.
2. A plan is called clean only if every checked combination keeps the required distance.
3. Microphones are never blamed for a clash unless one scene has all of them switched on.
4. Every clash that remains is shown to me, with an equation that adds up.
5. Moving one microphone to one of its spares never gives it a clash.
6. I'm told that no clean plan exists only if that's so.
