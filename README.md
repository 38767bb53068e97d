# Switchback Spelling Railway

A word puzzle in a web page. You lay words down a cliff as zigzag track, and then watch the train
ride it. The train backs out over the letters that it stopped on, so two cars that finish WINTER
have to leave on a word that begins RE:

    W I
        N
          T
            E R
          W
        A
    D R

Pick a gold word from the list. Its length decides how far it runs, and the numbers on the cliff
show which lengths reach a ledge. Point at a word to see where it would lie, and which words' letters
would follow it. **Take up** undoes a word, and **Hint** names the next. When the track reaches the
valley, **Send the train**. The keys are ←, →, Enter, Backspace and H.

Each line has three stamps: for arriving, for using the fewest words, and for stopping for every
passenger. Nine lines are on the map, with trains of one to three cars, and 990 more are made from
their numbers. An address such as `?line=404` shares one. Your browser keeps your track and stamps.

It's written in Stet, whose pages are experimental, and it has been tried only in Chromium.

    stet run --watch    # serves it at http://127.0.0.1:8080, with Node 22.15 or later
    stet test           # some of the tests need Chromium
    stet prove
    stet release        # writes the site to site/dist

## The rules that it keeps

These are **proved** for any cliff and any list of words, in route.stet and slope.stet. A proof says
nothing about a call that panics.

- Each word after the opening starts with the previous word's last letters reversed, one for each
  car. It lies on those same letters, and heads the other way.
- No letter of track is on rock, under the valley floor or off the side of the cliff, and the track
  has no gaps.
- Every word ends level, with a ledge or the valley floor under each car.
- Each word after the opening is from the list, and no word is laid twice.
- Until the valley is reached, a word is accepted whenever it keeps those rules and is at least twice
  as long as the train. A refused word changes nothing.
- The track is at a dead end exactly when it's short of the valley and no unused listed word can be
  laid.

These are **only tested:**

- How steeply a word falls.
- That the page draws the track, shows the right letters, and warns just at a dead end. One test
  tries every word from every place that can be reached on the first line.
- On all 999 lines, that each stamp can be earned, and that no letter can be laid just above or below
  a rock, where it would seem to cross it.
- The hints, the stamps, the train's ride, saving, the keys and the phone's layout. No test listens
  to the sounds.

## Where the brief was open

- **"Exactly as many letters."** RETURN begins with three of WINTER's letters reversed. The rules
  would let two cars take it, sharing just RE. But no line lists such a pair, which is tested on all
  of them, so the stricter reading holds too.
- **A dead end** includes a ledge where some words have the right letters but none fits the cliff.
  A route that's doomed but can still go on gets no warning, though a hint will say to go back.
- The engine counts as a car. The opening word is laid for you, and doesn't count toward a stamp.
- Track may run in front of a ledge without stopping. Only the dark crags block it.
- Stamps are given when a ride ends or is skipped. If two tabs play one line, all their stamps are
  kept, along with the track that was changed last.

## The code, in site/src

| | |
|-|-|
| cliff, slope, spelling, puzzle, route | The rules |
| solver, stamps, hints, journey, logbook | What's worked out from them, with no vars or views |
| line, network, winter_halt, making/ | The lines. A change to the dictionary or the surveyor changes what a line's number means |
| game, keys, sound | The state, and what changes it |
| app, picture/, panel/, dialogs/ | The views |

It uses Stet's look, icons, dialog, shortcuts and list_keys. It leaves out these parts:

- toasts, since a refusal should stay beside the words until the next move.
- tooltips, since pointing at a word is answered on the cliff itself.
- combobox, since planning needs the whole list in view.
- extra/undo, since a route is already its own history.
- extra/zoomable, since the cliff always fits the window, and the ride moves the camera.
