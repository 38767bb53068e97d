# Reviews

## 2027-01-08, at 73ae311

I found four bugs. Three are in what's drawn, and one is in reading a damaged save. I found none in
the rules, hints, stamps or dead-end signs. +WORD couples a car, and -WORD leaves one.

### What I tried

All of it was in Chromium, on the page that `stet run` serves.

- 10,020 random moves and 508 skipped rides, on over 300 lines that include all 100 with yards,
  against my own version of the rules. The track, gold words, cars, warnings, signs, hints and stamps
  all agreed. The slowest line took 1.7 s to open.
- Double clicks and taps, keys during a ride and in dialogs, a ride that ends under the map, Back to
  an older page, odd addresses, and a map with all 1089 cliffs played.
- Two tabs, a hidden tab, storage that's full, blocked or cleared, and ten damaged saves.
- A sign on an 11-letter word in 13 windows, its description in the accessibility tree, dark mode and
  high contrast. I didn't try a real screen reader, another browser or the sounds.

### Bugs, worst first

1. **The train runs over waiting passengers.**
   - Input: on line 1, lay REWARD DRIFTING GNOCCHI, as the first three hints say, and watch the ride.
   - Right: someone who isn't picked up stands clear of the train. The owner has asked for passengers
     to stand clear of buffers and houses, and for no ride to look like a crash.
   - Seen: the passenger in blue stands on DRIFTING's rail, just before the N. The engine drives over
     them, with their legs showing under its wheels. One stands on the rail on line 1027 too, after
     BISCUIT TORCHES +STANDARD. From the drawing's measurements, the train goes through a passenger
     on about 500 lines, and on about a quarter of all the ways down.
2. **A shunted car rolls through a rock.**
   - Input: on line 1029, lay DETONATOR -ROTUNDAS +SALUTED DETECTED DETAILED, and look 10 seconds into
     the ride. Or on line 1083, lay -DETOUR RUNNER RETRACES SENATOR +ROOSTER, and look at 15 seconds.
   - Right: the car clears the rock. SPEC.md says that track never crosses rock, and README.md allowed
     only that a car passes in front of a rock's edge.
   - Seen: the spur runs just under a rock, and the coach goes through the middle of it, hiding all but
     its peaks. By measurement, it covers about 60% of the rock on those two lines, 40% on 1027
     (BISCUIT TORCHES +STANDARD -DREAM), and less than 20% on 1045 and 1064.
3. **A save with no list of entries is replaced without a word.** This takes a damaged or edited save.
   - Input: put `{"last_line":1,"entrics":[[1,{"words":["REWARD"],"stamps":["arrived"]}]]}` in local
     storage under `logbook`, open line 1, and lay RECIPE.
   - Right: README.md says that if a save "has no list of entries, the page says so", and that the old
     text is kept under `logbook.unread`.
   - Seen: the stamp and the track are gone, and the page gives its usual greeting. RECIPE overwrites
     the save. There's no `logbook.unread`, though the text is under `logbook.replaced`. `{}` and
     `{"last_line":5}` get no message either.
4. **The Sound button can't be seen in a light high-contrast theme.**
   - Input: open any line with `forced-colors: active` and a light scheme. Sound is on at first.
   - Right: it's legible, as Lines and Help are beside it.
   - Seen: its icon and border are cream (#fff8e7) on white, so there seems to be no button.

### For the owner to decide

- **Should a shunted word show its sign with the lever off?** On line 1000, lay +RELIEVED, which is a
  dead end, and take it up. That puts the lever off, so RELIEVED is gold with no sign until the lever
  is put on again. README.md says so, but the ticket asks for the sign "after I take it up". This can
  happen on 78 of the 100 lines with yards.
- **Should a dismissed warning come back when a stamp can't be saved?** With storage full, lay REWARD
  on line 1, and dismiss the notice. Lay DRIFTING GNOCCHI and ride. The ticket shows two stamps with no
  warning, and a reload loses them. The notice comes back only after a save has worked.
- **Should a hidden tab remember a dead end?** Open line 1 in two tabs of one window. Lay RECIPE in the
  second, and take it up. The first has the sign too, though that track was never on its screen.
- **Should gold words and earned stamps show without color?** In high contrast, gold words look like
  the rest, and an earned stamp differs only by a tilt and a dotted border.
