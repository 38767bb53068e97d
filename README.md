# Switchback Spelling Railway

This is a word puzzle in a web page. You lay words down a cliff as zigzag track, and then watch a
train ride it to the valley. The train reverses at the end of each word, so the next word has to
begin with the last one's final letters, read backward. SPEC.md is the owner's brief.

It's written in Stet, whose pages are experimental. To start it, you need Node 22.15 or later:

    stet run --watch    # serves the game at http://127.0.0.1:8080

## A first game

1. Open the page. It shows line 1, Winter Halt, where WINTER is laid for you. The train has two
   cars, so it will stop on ER and back out on RE. The four words that begin RE are gold, and a 6 on
   the cliff says that a word of six letters would reach a ledge.
2. Pick RELAY. It's refused, and the page says "RELAY would stop in midair."
3. Pick RECIPE. It reaches the ledge, but the page says "Dead end! No unused word begins EP." Press
   **Take up**. RECIPE goes back to the list, and now has a DEAD END sign.
4. Pick REWARD. It begins on the last two letters of WINTER, and runs the other way:

       W I
           N
             T
               E R
             W
           A
       D R

5. Press **Hint**, which says "To reach the valley, lay DRIFTING next." Pick DRIFTING, and then
   GNOCCHI.
6. Press **Send the train**, and watch it go down. Its ticket says "3 words laid · 0 of 2
   passengers", and has two stamps, Arrived and Express.
7. Press **Start over**, pick REWARD, DRIVER, RELAY and YAWNING, and send the train again. It stops
   for both passengers, which earns the third stamp, All aboard.

## The rules

A rule that's marked *(owner)* was decided by the owner. The others come from the brief and the
owner's requests, or were chosen where those were open.

### Laying track

- A *line* is one puzzle, with a cliff, a list of words and a train of one to three cars. The engine
  counts as a car. The opening word is laid for you, and each listed word can be laid once.
- A word begins with **exactly** as many of the last word's letters, reversed, as the train has
  cars. RETURN has three of WINTER's, so two cars can't take it. Unused words that pass this rule
  are gold.
- A word runs level under the train at each end, and drops a step at each letter in between. It has
  to end with a ledge or the valley floor under every car. Numbers on the cliff mark the lengths
  that do.
- Track can't cross rock or leave the cliff. A ledge isn't rock, so track may pass in front of one
  *(owner)*. A ledge that the track has passed without stopping fades.
- A refused word changes nothing, and the page says why.
- Pointing at a word outlines where it would lie, and marks the words whose letters would follow it.
- Take up removes the last word. Start over clears the track at once, and there's no Redo *(owner)*.
- The keys ← and → go through the gold words, Enter lays one, Backspace takes one up, and H asks for
  a hint. They don't reach the game while the help or the map is open.

### Yards and the lever

A *yard* is a ledge with a siding, which holds a spare car or is empty. While the track ends at one,
there's a *lever* at the foot of the cliff, where it stays in view as the words scroll. The S key
works it too. It reads **Couple the car** where there's a spare, and otherwise **Leave a car**.
Three cars can't couple and one can't leave a car, so then it's disabled and says why.

A word that's laid with the lever on is a *shunt*. The train backs out with the cars that it came
with, so the word begins level on that many reversed letters, and ends level for the new length. It
needs as many letters as both lengths together. On line 1000, two cars finish SHUNTER, and couple a
third on REPORTER:

      S H
          U
            N
              T
                E R
              P
            O
          R
    R E T

- The train keeps its new length until another shunt, and the heading gives the cars at the track's
  end. Take up undoes a word and its shunt together.
- The length marks, outlines, underlined endings and refusals follow the lever. If words can leave
  only with it the other way, the page says so.
- The lever goes off whenever the track changes or a line opens. Working it clears a refusal, and
  leaves a hint showing.

### Dead ends

- The track is at a *dead end* when no unused word can be laid, with the lever either way. That
  includes a ledge where some words have the right letters but none fits. Track that's doomed but
  can still go on gets no warning.
- The page then says so, and puts a sign on the cliff, which may cover a siding's board *(owner)*.
- The game remembers the last word of each dead end, and never a refused word. A dead end counts
  even if it comes from a save or from another tab, and even in a hidden tab *(owner)*.
- A remembered word has a red DEAD END sign, which a screen reader announces, just while laying it
  would end at a dead end. So it has none where it could go on or would be refused, and its sign
  follows the lever *(owner)*.
- Several words can have signs, which outlast Take up, Start over and a ride. Opening a line forgets
  them. A word that has one can still be reached and laid like any other.

### The ride

- The train waits at the summit until the track reaches the valley and you send it. Meanwhile the
  sidings and passengers are shown as they first were, and a shunt shows as a spur from its siding.
- You can skip a ride or ride again. Changing the track ends a ride, and a hidden tab pauses it.
  There's smoke on the way, and there are fireworks at the end.
- To shunt, the train halts while the car rolls along the spur, which takes one second. The engine
  is always at the right, so when the train backs out to the left, the spur passes over it. The car
  then comes down beyond the train and rolls back to couple, or does the reverse to be left, which
  takes two seconds.
- A shunted car never goes through another, and no passenger is left in it. It may pass in front of
  a rock, as on lines 1029 and 1083 *(owner)*.
- A passenger boards if the train stops on their ledge, and waits for it on a plank beyond the
  buffer. Anyone else who's in its way ducks out of sight until it has gone by. If the ride ends
  just under their ledge, they come back standing on their trunk.

### Stamps and hints

- Each line has three stamps, which are given when a ride ends or is skipped. Every ride earns
  **Arrived**. **Express** is for using the fewest words, with or without shunts, and doesn't count
  the opening word. **All aboard** is for stopping for every passenger.
- A hint aims for the first stamp that's missing, or for the valley if none is. It names the next
  word, and says how many to take up first. If that word leaves a yard, it says whether to shunt.

### Lines and the map

- There are 1099 lines, and a number always means the same puzzle. Lines 1 to 9 and line 1000,
  Shunter's Drop, have postcards on the map, which the **Lines** button opens. The rest are
  *uncharted*, and are made from their numbers.
- Lines 1 to 999 have no yards, and list no word that has too many of another's letters reversed.
- Lines 1000 to 1099 each have at least two yards. All aboard takes a shunt there, and the ways down
  don't all end with the same cars. On the uncharted ones, the first word never has to be a shunt,
  and no passenger waits at a yard.
- The map's buttons pick a random line from 10 to 999 with one, two or three cars, or one from 1001
  to 1099 with yards. Its box takes the digits of a line's number, with any spaces around them, on
  Enter or by its button. Anything else leaves the map open, and says which numbers there are.
- The map lists *played cliffs*, so that a random one can be found again *(owner)*. They're the
  uncharted lines that have a saved word or a stamp, lowest first. Each shows its starting cars, its
  stamps and whether it has yards. With none, there's no heading. The list goes by what's saved, so
  a line whose first word was edited to break the rules is listed until it's chosen.
- The address always names the line, as in `?line=404`, so it can be shared or bookmarked. One that
  names no line opens the line that was opened last, even if nothing was laid there *(owner)*.
- Choosing a line, or pressing **Next line**, never changes its track. A tap, a click or a key
  that's pressed before the line is on the screen does nothing, even if it's let go afterward.

### Saving

- The browser keeps each line's track and stamps, and the line that was opened last, under the key
  `logbook`. It keeps the Sound setting too. The lever and the words' signs aren't saved, and each
  tab has its own.
- A shunt is saved in its word's text, as `+REPORTER` or `-DEEPEN`, so that a tab with an older page
  passes it on unchanged.
- Tabs share their track and stamps, so changing a line's track in one stops its ride in another. A
  browser can lose one of two saves that are made within milliseconds.
- Saves stay in local storage, so a browser that's killed can lose a minute of them *(owner)*.
- If a save fails, a notice says so. Once it's dismissed, it stays away until a save has worked
  *(owner)*. The tab's next move with room saves its stamps and track. A hint, a refused word, the
  lever and sending the train count as moves. If another tab has changed a line's track in the
  meantime, that's kept, unless the first tab has unsaved track for it on the screen.
- A damaged save keeps every stamp that can be read, and each track up to the first word or shunt
  that the rules refuse.
- If a save isn't JSON, or has no list of entries, the page says so and starts afresh. An empty list
  is a good save. The browser keeps the old text under `logbook.unread`. If a save goes bad while
  the page is open, the page says so then, and keeps the track that's on the screen.

### Phones and high contrast

These hold on touch screens down to 320 by 454 upright, and 568 by 260 on their side:

- A line opens scrolled to the top, and shows a whole row of words or "More words below". If its
  track has reached the valley, it shows Send the train instead.
- Every word can be scrolled wholly into view, and nothing scrolls sideways. Take up, Start over and
  Hint are whole and uncovered.
- Under 568 pixels high upright, or 320 on its side, the message box leaves out its picture of the
  reversed letters, to make room for the words.

In a light or dark high-contrast theme, every button takes the theme's colors, and the cliff keeps
its own. Gold words are bold and have a thick border, a hinted word is filled in, and the words that
would follow have round ends. An earned stamp is a solid disk, and the others are dashed rings.

### Known limits

- The page freezes while a line is made.
- Hint doesn't scroll to its word.
- On a phone, nothing is promised for fonts that are larger than the browser's usual size.
- The notice of a failed save can cover Take up, Start over and Hint until it's dismissed.

## What is proved, and what is only tested

    stet prove              # proves the claims
    stet test --scripts     # runs the tests, which need Chromium and Python

### Proved

The brief's three rules are proved for any cliff, any yards, any list of words and any train:

1. Each word after the opening starts with the previous word's last letters reversed, one for each
   car that the train then has, and no more.
2. No letter of track is on rock, under the valley floor or off the side of the cliff, and the track
   has no gaps. Each word ends with a ledge or the valley floor under every car. This doesn't cover
   a siding's spur.
3. The game finds a dead end exactly when the track is short of the valley and no unused listed word
   can be laid, with the lever either way.

So are these:

- **The track** begins with the opening, from the summit to the right. Each later word is from the
  list, isn't laid twice, turns back on the letters that it shares, and has the shape given above.
  Short of the valley, every word that keeps the rules is accepted. A refused word changes nothing.
- **The train** has one to three cars. It changes only as it leaves a yard with the lever on, by
  taking the spare car or leaving one on the empty siding. The train and the sidings have as many
  cars between them as at the start, after each word and at every moment of a ride.
- **The lever** changes the train whenever a word is laid with it on. Only you can put it on, and
  only where the train can shunt. It's off when a line opens, and whenever the track has changed.
- **The prompt** is the end of the last word, reversed, for any word that's spelled with A to Z.
- **The length marks** include every word that can be laid, and each has a clear run to a ledge or
  the valley, with the lever either way.
- **The solver** misses no way down, and the Express target is the number of words in the shortest.
- **A hint,** once you've done all that it says, leaves a way down that earns its stamp.
- **A word's sign** is due exactly when it's remembered and laying it would end at a dead end, so it
  never puts you off a move that could reach the valley. A word is remembered just when it's the
  last one at a dead end, and remembering it forgets no other.
- **The ride** can start exactly when the track has reached the valley. Changing the track ends it,
  and puts the train back at the start. No coupled car runs off either end of its word, which allows
  for rounding and takes for granted that the car's position is a number.
- **Stamps** are given only for a ride that has ended or been skipped, on its own line, and are
  exactly those that it has earned. A line has each at most once, however often a save lists it.
- **The logbook,** which is the page's own record of track and stamps, loses no stamp when track is
  saved or a stamp is given, and no other line's track changes. Saved words are laid again in order,
  with their shunts, up to the first that's refused, so long as no listed word begins with + or -.
  The played cliffs are just those given above, each once and in order.
- **A tab that couldn't save** keeps its own and another tab's stamps when it catches up, and gains
  no others. On each line in the other's save, it takes any track that has changed, unless that
  would replace unsaved track on the screen.

The proofs cover what the game works out. That the page asks for it at the right moments, shows it
and stores it is only tested, though the compiler checks that only `save_track` and `save_stamps` in
game.stet, and the Sound button, write to storage. The proofs say nothing about code that panics or
never ends. Some indexes and sums are checked only as the page runs, and so is that a line's opening
fits and that it has a way down.

### Only tested

Many tests take their answers from plain_rules.tests, a second version of the rules that calls none
of the game's functions.

- **The page** is read back at every place that the track can reach, on one line for each length of
  train and on two with yards. That checks its letters, gold words, length marks and warnings. Other
  tests cover the first game above, the buttons and keys, the outlines, the reasons for a refusal,
  the words' signs, the map and the address.
- **All 1099 lines** are checked to be the same puzzles as ever, with words in capitals, stamps that
  can all be earned, and no track just above or below a rock. Those with yards are checked to need a
  shunt for All aboard, to have two yards and trains of two lengths in the valley, and to have
  nothing that covers a siding's car.
- **Every way down every line** is watched. The train moves smoothly, rests on the ledge at each
  reversal, and shunts each car to or from the right siding. No car is drawn through a passenger,
  and passengers stand clear of the buffers and houses. On the lines with yards, no spur's rail
  crosses a rock, and no car is drawn through another, though roofs can touch. A few rides are also
  read from the page.
- **Hints** are followed from every place on the ten charted lines, to see that one is given and
  that they get to the missing stamp. Their advice about shunts is checked on ten lines with yards.
- **Saving** is tested with reloads, two tabs that play at random, full storage and damaged saves.
- **The layout** is tested in windows of many shapes, and with the most crowded lines on the
  smallest phones.
- **The scripts in test/** press while a line is opening, and check in screenshots that the buttons
  and marks can be made out, in high contrast too.

The game has been tried only in Chromium, with touch and high contrast emulated. No test listens to
the sounds or uses a screen reader.

## Where the code is

The code is in site/src. A file's styles and tests are beside it, under the same name.

| Files | What they have |
|-|-|
| cliff, move, slope, spelling, puzzle, route | The rules of the track |
| solver, stamps, hints, pegs, dead_ends, journey, play | What's worked out from the rules, with no vars or views |
| line, network, winter_halt, shunters_drop, making/ | The lines |
| logbook, logbook/ | What's saved, how a damaged save is read, and how a failed one is merged |
| saving | The browser's storage, and a save from start to end |
| game | The game in progress. Every action goes through `act`, which decides what to save |
| keys, pointer, ride_clock, line_change, sound | The rest of the page's state |
| app, picture/, panel/, dialogs/ | The views. panel/panel.css explains the panel's layout, and site/style.css names the phone sizes |

A .tests file with no code of its name is about one subject, such as two_tabs or layout. The tests'
helpers are in playing, sample, sample_saves and picture/measuring. Keep plain_rules.tests, the
tests' own measurements and the spec functions apart from the code that they check, so that one slip
can't change both.

A change to the dictionary or the surveyor changes what a line's number means, and fails
numbering.tests. `stet test --js site/src/numbering.tests` checks the numbers in JavaScript too.
`stet release` writes the finished site to site/dist.

The page uses Stet's look, icons, dialog, shortcuts and list_keys. It leaves out these parts:

- It has no toasts, since a refusal should stay beside the words until the next move.
- It has no tooltips, since pointing at a word is answered on the cliff itself.
- It has no combobox, since planning needs the whole list in view.
- It doesn't use extra/data_table, since the played cliffs are buttons in one fixed order.
- It doesn't use extra/undo, since a route is already its own history.
- It doesn't use extra/zoomable, since the cliff always fits the window.
