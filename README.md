# Switchback Spelling Railway

A word puzzle in a web page. You lay words down a cliff as zigzag track, and then watch the train
ride it. The train backs out over the letters that it stopped on, so two cars that finish WINTER
have to leave on a word that begins RE:

    W I
        N
          T
            E R
          W
        A
    D R

Pick a gold word from the list. Its length decides how far it runs, and the numbers on the cliff
show which lengths reach a ledge. Point at a word to see where it would lie, and which words' letters
would follow it. **Take up** undoes a word, and **Hint** names the next. When the track reaches the
valley, **Send the train**. The keys are ←, →, Enter, Backspace, H and S.

Each line has three stamps: for arriving, for using the fewest words, and for stopping for every
passenger. Nine lines are on the map, with trains of one to three cars, and 990 more are made from
their numbers. Lines 1000 to 1099 have yards, where the train can gain or lose a car. The page's
address, such as `?line=404`, shares the one that you're on. Your browser keeps your track and
stamps.

A word begins with **exactly** as many reversed letters as the train has cars. RETURN has three of
WINTER's, so for two cars it isn't gold, and is refused. Lines 1 to 999 list no such pair.

It's written in Stet, whose pages are experimental, and it has been tried only in Chromium.

    stet run --watch    # serves it at http://127.0.0.1:8080, with Node 22.15 or later
    stet test           # some of the tests need Chromium, and --scripts needs Python too
    stet prove
    stet release        # writes the site to site/dist

## Dead-end signs

When your track is at a dead end, the game remembers the word that took you there. After you take
it up, its button has a small red DEAD END sign, and a screen reader says "dead end" with it.

- Only the last word is remembered, and never a refused one. A dead end counts however it came to be
  on the screen, so also when a saved track opens at one, or another tab lays it.
- A remembered word has its sign just while it's gold and laying it, with the lever as it stands,
  would end at a dead end. The same word can go on from another ledge, or with the lever the other
  way, and the brief allows a warning only where no word can leave. So there it has no sign, and
  nor does it where it would be refused.
- Several words can have signs. They outlast Take up, Start over and a ride. They aren't saved, and
  each tab has its own, so opening a line or reloading forgets them.
- Signs change nothing else. A word that has one can be laid, and ← and → stop on it.

## Yards

A yard is a ledge with a siding, which holds a spare car or is empty. While the track ends at one,
there's a lever, which S works too. It's **Couple the car** where there's a spare, and otherwise
**Leave a car**. Three cars can't couple and one can't leave a car, so then it's disabled and says
why. It goes off whenever the track changes or a line opens.

A word that's laid with the lever on is a *shunt*. The train backs out with the cars that it came
with, so the word begins level on that many reversed letters, and it ends level for the new length.
It needs as many letters as both lengths together, and ground under every car at its end. Here two
cars finish SHUNTER, and couple a third on REPORTER:

      S H
          U
            N
              T
                E R
              P
            O
          R
    R E T

- The train keeps its new length until another shunt. Take up undoes a word and its shunt together.
- The length marks, outlines, underlined endings and refusals follow the lever. The heading gives the
  cars at the track's end.
- A yard is a dead end only if no word can leave it with the lever either way. If words can leave
  only with it the other way, the page says so.
- Express counts words, with or without shunts. A hint whose word leaves a yard says whether to
  shunt.
- On the ride, the car goes between the train and the siding, and never through another car. No
  passenger is left in it.
- Shunts are saved with the track, and shared between tabs. A saved shunt that the rules refuse ends
  the track there.
- A tab that was left open from before yards can't erase a shunt. It's saved in its word's text, as
  `+REPORTER` or `-DEEPEN`, on a line that the older page never opens and passes on unchanged. That
  was tried by hand with the older page, and a test pins the save's format.

Line 1000, Shunter's Drop, is on the map, and lines 1001 to 1099 are made from their numbers. Each
has at least two yards, All aboard takes a shunt, and the ways down don't all end with the same
cars.

## Phones

These hold on touch screens down to **320 by 454** upright and **568 by 260** on their side, with the
browser's usual font size:

- A line opens scrolled to the top, and shows a whole row of words or "More words below". If its
  track has reached the valley, it shows Send the train instead.
- Every word can be scrolled wholly into view.
- Take up, Start over and Hint are whole and uncovered, and nothing scrolls sideways.

Under 568 pixels high upright, or 320 on its side, the message box leaves out its picture of the
reversed letters, to make room for the words.

## High contrast

In a light or dark high-contrast theme, every button takes the theme's colors. Gold words are bold
and have a thick border, a hinted word is filled in, and the words that would follow have round ends.
An earned stamp is a solid disk, and the others are dashed rings. The cliff keeps its colors.

## What the owner has decided

- **A ledge isn't rock.** Track may pass in front of one, as RESERVOIR does on line 1.
- **There will be no Redo,** and Start over clears the track at once.
- **Saves stay where they are,** so a browser that's killed can lose a minute of them.
- **The map lists played cliffs,** so that a random one can be found again.
- **A shunted car may pass in front of a rock,** as on lines 1029 and 1083.
- **A word's sign follows the lever,** and a hidden tab remembers a dead end too.
- **A dismissed notice of a failed save stays away** until a save has worked.
- **The cliff's DEAD END sign may cover a siding's board.**
- **The line that was played last is the one that was opened last.**

## The map

Under the ten postcards are buttons for a random uncharted line, with one, two or three cars or with
yards. Then it lists each uncharted line that has a word of your track or a stamp, lowest number
first, with its starting cars, the word "yards" if it has any, and its three stamps. A line that you
only looked at isn't listed, and nor is a saved number that's no line's. With none, there's no
heading.

Its box opens a line by number, on Enter or by its button. That takes a whole number from 1 to 1099,
with any spaces around it. Anything else leaves the map open, and says which numbers there are. Keys
that are pressed in the box never change the track.

Choosing a line never changes its track. A tap, a click or a key that's pressed before the line is on
the screen does nothing, even if it's let go afterward. That goes for Next line too.

## The rules that it keeps

These are **proved** for any cliff, any yards, any list of words, and trains of one to three cars.
The proofs cover what the game works out. That the page shows it, and calls on it at the right
moments, is only tested.

The track (route.stet and slope.stet):

- It begins with the puzzle's opening, from the summit to the right.
- Each word after the opening starts with the previous word's last letters reversed, one for each
  car that the train then has, and no more. It lies on those same letters, and heads the other way.
- The train has one to three cars. It changes only as it leaves a yard, by one car, which it takes
  from a siding that has a spare or leaves on an empty one.
- After each word, the train and the sidings have as many cars between them as at the start.
- No letter of track is on rock, under the valley floor or off the side of the cliff, and the track
  has no gaps. This doesn't cover a siding's spur.
- A word begins level for the train that leaves and ends level for the train that stops, and falls a
  step at each letter in between. It ends with a ledge or the valley floor under each car.
- Each word after the opening is from the list, and no word is laid twice.
- Until the valley is reached, a word is accepted whenever it keeps those rules, and has a letter
  for each car that leaves and another for each that stops. A refused word changes nothing.
- The track is at a dead end exactly when it's short of the valley and no unused listed word can be
  laid, with the lever either way.

The lever (play.stet):

- A word changes the train if the lever is on, and never if it's off.
- Only you can put the lever on, and only where the train can shunt. It's off when a line opens, and
  goes off whenever the track changes.

The advice (route.stet, pegs.stet, solver.stet, line.stet and hints.stet):

- The letters that you're asked for are the end of the last word, reversed, for any word that's
  spelled with A to Z.
- For either setting of the lever, every word that can be laid has its length marked, and every
  marked length has a clear run to a ledge or the valley.
- The solver misses no way down, with or without shunts, and the Express target is the number of
  words in the shortest.
- After you do all that a hint says, there's a way down from there that earns the stamp that it names.

The dead-end signs (dead_ends.stet):

- A word is remembered just when it's the last one at a dead end. Remembering it forgets no other.
- A word has a sign exactly when it's remembered and laying it, with the lever as it stands, would end
  at a dead end. So a sign never puts you off a move that could reach the valley.

The ride and the stamps (play.stet, journey.stet and logbook.stet):

- The train can be sent exactly when the track has reached the valley. Changing the track ends the
  ride, and puts its clock back to zero.
- No coupled car runs off either end of its word. This allows for rounding, and takes for granted that
  the car's position is a number.
- At every moment of a ride, the train and the sidings have as many cars as at the start. Which
  siding has which is only tested.
- Stamps are given only when a ride ends or is skipped, and only for that line. Every ride earns
  Arrived. It earns Express exactly when no way down has fewer words, and All aboard exactly when it
  stops for every passenger.
- Neither saving track nor giving a stamp takes a stamp out of the logbook, or changes another
  line's track.
- When a tab that couldn't save catches up with another, it keeps the stamps of both, and gains no
  others. On each line in the other's save, it takes any track that has changed, unless that would
  replace unsaved track on the screen.
- A line has each stamp at most once, however often a save lists it.
- The played cliffs are just the lines from 10 to 999 and 1001 to 1099 that have a saved word or a
  stamp, each once and lowest first.
- Saved words are laid again in order, with their shunts, up to the first that the rules refuse. That
  takes for granted that no listed word begins with + or -.

**Where the proofs stop.** They say nothing about code that panics or never ends. Some indexes and
sums are checked only as the page runs, and so is that a line's opening fits and that it has a way
down. The proofs about stamps and saves cover the logbook, which is the page's own record of them,
and not the browser's storage.

The compiler checks that only `save_track` and `save_stamps` in game.stet, and the Sound button,
write to that storage. What they write is only tested, and so is reading it back. A browser can lose
one of two saves that are made within milliseconds, and one that's killed can lose a minute of them.

These are **only tested,** many of them against plain_rules.tests, a second version of the rules that
calls none of the game's functions:

- That the page draws the track, rocks, ledges, letters and length marks, turns the right words gold,
  and warns just at a dead end. A test visits every place that can be reached on one line for each
  length of train, and on two lines with yards, with the lever either way.
- That the train waits at the summit, moves smoothly along the rail, and rests with every car on the
  ledge at each reversal, and that a ride ends by itself only in the valley. A test watches every
  way down all 1099 lines, and sees each shunted car roll between the train and its siding. Others
  read four rides from the page, and count the passengers who get off after a car has been left.
- That no car is drawn through another, on every way down the 100 lines with yards, and in one ride
  that's read from the page. Coupled cars' roofs still touch at the foot of a slope, and a roof can
  brush the underside of a spare car. No spur's rail crosses a rock, though the car on it may pass
  in front of one.
- That the buttons show the dead-end signs and are described with them, and when signs are kept and
  forgotten, in one tab or two. In four windows, a sign is clear of its word and its length.
- On all 1099 lines, that each stamp can be earned, that the words are in capitals, and that no
  letter can be laid just above or below a rock, where it would seem to cross it.
- On the 100 lines with yards, that there are at least two, that All aboard takes a shunt, that the
  ways down end with different trains, and that nothing that stands on the cliff covers a siding's
  car.
- That each of the 1099 numbers goes on meaning the same puzzle. numbering.tests has their
  fingerprints, and `stet test --js site/src/numbering.tests` checks them as JavaScript too.
- That a hint is given, aims for a missing stamp, says whether to shunt, and gets there if you keep
  following it.
- The reason that's given for a refusal, that it tells of a dead end just at one, and that a message
  says when words can leave only with the lever the other way.
- The outline of a word that's pointed at, which goes back to the word that has the focus.
- That the map shows the played cliffs with their cars and stamps, and what its box accepts.
- That nothing can be pressed while a line is opening. A script stalls the opening in Chromium, and
  taps, clicks and types in the meantime.
- That passengers stand clear of the buffer stops and the houses, wherever the track goes on all 1099
  lines.
- That no car is drawn through anyone who's waiting, on every way down all 1099 lines, and in three
  rides that are read from the page.
- That at 375 by 667 the length marks are as large as the lengths on the words, and that a sign
  shows when the panel has more words to scroll to. A script checks buttons' contrast in screenshots.
- In screenshots of both high-contrast themes, that each button's text and icon can be read, and that
  the marks on words and stamps show in shades of gray.
- What's said under Phones, for the most crowded lines in seven windows, and for line 1 in four. Touch
  is emulated, and no real phone has been tried.
- That the buttons and keys make the right moves, saving, full storage, damaged saves, two tabs,
  the address, and the layout in windows of nine shapes. The lever is checked in seven. No test
  listens to the sounds.

## Where the brief was open

- **A dead end** includes a ledge where some words have the right letters but none fits the cliff.
  A route that's doomed but can still go on gets no warning, though a hint will say to go back.
- **The lever** is over the meadow at the foot of the cliff, where it stays in view as the words
  scroll. Working it clears a refusal, and leaves a hint showing. Each tab has its own, and it isn't
  saved.
- **While you lay track,** the train waits at the summit, so the sidings are shown as they first
  were. A shunt shows as a spur from its siding. On the ride, the train halts while the car rolls
  along that. The engine is always at the right, so when the train backs out to the left, the spur
  passes over it. The car comes down beyond the train and rolls back to couple, or does the reverse
  to be left. That takes two seconds, and a shunt to the right takes one.
- **A passenger who's in the train's way** ducks out of sight until it has gone by. If the ride ends
  just under their ledge, they come back standing on their trunk. While you lay track, everyone is on
  their ledge.
- The map's Yards button picks from 1001 to 1099, and its other three from 10 to 999. On those lines
  with yards, the first word never has to be a shunt, and no passenger waits at a yard.
- The engine counts as a car. The opening word is laid for you, and doesn't count toward a stamp.
- Stamps are given when a ride ends or is skipped.
- The address always names the line, so a bookmark of it does too. An address with no line opens the
  one that was played last.
- Two tabs on one line share its track and stamps, so changing the track in one stops a ride in the
  other.
- If a save fails, the page says so, and the tab's next move with room saves its stamps and track. A
  hint, a refused word, the lever and sending the train count as moves. If another tab has changed a
  line's track in the meantime, that's kept, unless the first tab has unsaved track for it on the
  screen.
- A played cliff is listed by what's saved, without making its puzzle. So one whose saved first word
  has been edited to break the rules is listed until it's chosen, and then has no track.
- A damaged save keeps every stamp that can be read, and each track up to its first bad word. If it
  isn't JSON, or has no list of entries, the page says so and starts afresh. The browser then keeps
  the old text under `logbook.unread`. An empty list is a good save. If a save goes bad while the page
  is open, the page says so then, and keeps the track that's on the screen.

## The code, in site/src

| | |
|-|-|
| cliff, move, slope, spelling, puzzle, route | The rules |
| solver, stamps, hints, pegs, dead_ends, journey, play, logbook | What's worked out from them, with no vars or views |
| line, network, winter_halt, shunters_drop, making/ | The lines. A change to the dictionary or the surveyor changes what a line's number means, and fails numbering.tests |
| game, keys, opening, sound | The state, and what changes it |
| app, picture/, panel/, dialogs/ | The views |

It uses Stet's look, icons, dialog, shortcuts and list_keys. It leaves out these parts:

- toasts, since a refusal should stay beside the words until the next move.
- tooltips, since pointing at a word is answered on the cliff itself.
- combobox, since planning needs the whole list in view.
- extra/data_table, since the played cliffs are buttons in one fixed order, with no columns to sort
  or select from. They use a loop's `row_height`, so only those in view are drawn.
- extra/undo, since a route is already its own history.
- extra/zoomable, since the cliff always fits the window, and the ride moves the camera.
