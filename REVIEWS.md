# Reviews

Each review describes the commit that it names. All that these two raise has since been fixed, or is
in README.md under what the owner has decided, except that the buttons are only sure to fit with the
browser's usual font size, and that Hint doesn't scroll to its word.

## 2027-01-08, at 73ae311

I found four bugs. Three are in what's drawn, and one is in reading a damaged save. I found none in
the rules, hints, stamps or dead-end signs. +WORD couples a car, and -WORD leaves one.

### What I tried

All of it was in Chromium, on the page that `stet run` serves.

- 10,020 random moves and 508 skipped rides, on over 300 lines that include all 100 with yards,
  against my own version of the rules. The track, gold words, cars, warnings, signs, hints and stamps
  all agreed. The slowest line took 1.7 s to open.
- Double clicks and taps, keys during a ride and in dialogs, a ride that ends under the map, Back to
  an older page, odd addresses, and a map with all 1089 cliffs played.
- Two tabs, a hidden tab, storage that's full, blocked or cleared, and ten damaged saves.
- A sign on an 11-letter word in 13 windows, its description in the accessibility tree, dark mode and
  high contrast. I didn't try a real screen reader, another browser or the sounds.

### Bugs, worst first

1. **The train runs over waiting passengers.**
   - Input: on line 1, lay REWARD DRIFTING GNOCCHI, as the first three hints say, and watch the ride.
   - Right: someone who isn't picked up stands clear of the train. The owner has asked for passengers
     to stand clear of buffers and houses, and for no ride to look like a crash.
   - Seen: the passenger in blue stands on DRIFTING's rail, just before the N. The engine drives over
     them, with their legs showing under its wheels. One stands on the rail on line 1027 too, after
     BISCUIT TORCHES +STANDARD. From the drawing's measurements, the train goes through a passenger
     on about 500 lines, and on about a quarter of all the ways down.
2. **A shunted car rolls through a rock.**
   - Input: on line 1029, lay DETONATOR -ROTUNDAS +SALUTED DETECTED DETAILED, and look 10 seconds into
     the ride. Or on line 1083, lay -DETOUR RUNNER RETRACES SENATOR +ROOSTER, and look at 15 seconds.
   - Right: the car clears the rock. SPEC.md says that track never crosses rock, and README.md allowed
     only that a car passes in front of a rock's edge.
   - Seen: the spur runs just under a rock, and the coach goes through the middle of it, hiding all but
     its peaks. By measurement, it covers about 60% of the rock on those two lines, 40% on 1027
     (BISCUIT TORCHES +STANDARD -DREAM), and less than 20% on 1045 and 1064.
3. **A save with no list of entries is replaced without a word.** This takes a damaged or edited save.
   - Input: put `{"last_line":1,"entrics":[[1,{"words":["REWARD"],"stamps":["arrived"]}]]}` in local
     storage under `logbook`, open line 1, and lay RECIPE.
   - Right: README.md says that if a save "has no list of entries, the page says so", and that the old
     text is kept under `logbook.unread`.
   - Seen: the stamp and the track are gone, and the page gives its usual greeting. RECIPE overwrites
     the save. There's no `logbook.unread`, though the text is under `logbook.replaced`. `{}` and
     `{"last_line":5}` get no message either.
4. **The Sound button can't be seen in a light high-contrast theme.**
   - Input: open any line with `forced-colors: active` and a light scheme. Sound is on at first.
   - Right: it's legible, as Lines and Help are beside it.
   - Seen: its icon and border are cream (#fff8e7) on white, so there seems to be no button.

### For the owner to decide

- **Should a shunted word show its sign with the lever off?** On line 1000, lay +RELIEVED, which is a
  dead end, and take it up. That puts the lever off, so RELIEVED is gold with no sign until the lever
  is put on again. README.md says so, but the ticket asks for the sign "after I take it up". This can
  happen on 78 of the 100 lines with yards.
- **Should a dismissed warning come back when a stamp can't be saved?** With storage full, lay REWARD
  on line 1, and dismiss the notice. Lay DRIFTING GNOCCHI and ride. The ticket shows two stamps with no
  warning, and a reload loses them. The notice comes back only after a save has worked.
- **Should a hidden tab remember a dead end?** Open line 1 in two tabs of one window. Lay RECIPE in the
  second, and take it up. The first has the sign too, though that track was never on its screen.
- **Should gold words and earned stamps show without color?** In high contrast, gold words look like
  the rest, and an earned stamp differs only by a tilt and a dotted border.

## 2027-01-08, a second review, at 71698bc

I looked where the review above didn't, and found two more bugs. One loses saved track. The code
hasn't changed since that review, so its bugs and questions are still open.

### What I tried

All of it was in Chromium, on the build that `stet release` makes. Touch screens were emulated.

- Every word at every place short of the valley, with the lever either way, on lines 1 to 30 and all
  100 with yards. That's 101,930 tries against my own version of the rules. The length marks, outlines,
  underlined endings, words that would follow and reasons for refusal all agreed, and nothing panicked.
- The Express target on all 1099 lines, which agreed with my own solver. No two lines have one list.
- Taps and clicks while a line is opening, at full speed and with the processor slowed four times.
- Over 20 windows, most of them phones, with the browser's font at 16, 20 and 24 pixels.
- Which tones are played, with Sound on, off, changed in another tab, damaged or unsaved. I didn't
  listen to them, and nor did I try a real phone, a screen reader or another browser.
- Holding Enter, where the focus goes as buttons vanish, and Tab through the played cliffs.

### Bugs, worst first

1. **A double tap on a line in the map can erase that line's saved track.**
   - Input: on a touch screen of 375 by 667, lay DETERMINES -SENTENCES SENATES on line 1002. Open line
     1, and then Lines. Scroll until "Line 1002" is just in full view at the bottom, and tap it twice at
     (188, 630), 0.2 s apart.
   - Right: the line opens with its track, as it does for one tap, and as line 77 does for the same
     two. The owner asked that a played cliff "opens with its track when chosen".
   - Seen: the page freezes for about a second, and then the second tap presses Start over, which was
     behind the map. The track is just MOTIVATED, after a reload too, and nothing says why. It happened
     every time, and on lines 1029 and 1092 as well. With the processor slowed four times, as on a
     cheap phone, it also erased lines 8, 9, 77, 404 and 1024.
   - With a mouse, a double click is safe. But at 1280 by 720, a second click 0.7 s into line 1002's
     freeze pressed Take up, and removed SENATES.
2. **On a small phone, a line opens with no words in sight, and no sign that there are any.**
   - Input: open line 1 on a touch screen of 320 by 480, or on its side at 568 by 260 or 740 by 280.
   - Right: a word shows, or "More words below" does. The owner asked to "make it plain when there are
     more to scroll to", and README.md says that a sign shows when there are.
   - Seen: the page says to pick a word, and shows neither a word nor the sign until the panel is
     scrolled. At 320 by 454, the message also covers Take up, Start over and Hint, and scrolling shows
     the words through a gap that's less than one button high.

### For the owner to decide

- **Should a phone scroll back to the gold words?** At 375 by 667, scroll to the end of line 8's words,
  and open line 9 from the map. It opens at the end of its list too, with its name, stamps and gold
  words out of sight. Hint doesn't bring its word into view either. "More words above" does show.
- **Should the buttons fit a narrow touch screen, or larger text?** At 320 wide, Hint runs off the edge,
  and the panel scrolls sideways by 6 pixels. At 360 wide with a 20-pixel font, that's 47 pixels, and
  most of Hint and Sound are cut off.
- **May the cliff's DEAD END sign cover a siding's board?** On line 1007, lay LANDMARK. All that's left
  of EMPTY is part of its Y, though the car's outline still shows. 78 lines have a dead end at a yard.
- **Is a line that was only looked at "the one that was played last"?** Lay REWARD on line 1, open Owl
  Leap from the map, and lay nothing. An address with no line then opens Owl Leap.
