// Saved games and shared links name a line by its number, and the puzzle is made again from that.
// So a change to the dictionary, the surveyor, the rules or Stet's random numbers can leave people
// with stamps for a puzzle that they never saw. Change these fingerprints only if you mean that.
import codec
import sha256
import test_tabs { css, open_tab }
import ./line { Line, LineNumber }
import ./network
import ./playing { track }

// All that a player is given. It's written out here, so renaming a field changes no fingerprint.
fn describe(found: Line) -> Text {
  (puzzle, face) = (found.puzzle, found.puzzle.cliff)
  ledges = face.ledges.map(ledge => {
    siding = match ledge.siding {
      none => ""
      some(:spare) => "+"
      some(:empty) => "-"
    }

    "{ledge.from}-{ledge.to}/{ledge.depth}{if ledge.has_passenger { "*" } else { "" }}{siding}"
  })

  rocks = face.rocks.map(rock => "{rock.column}/{rock.depth}")
  """
    {found.number} {found.name}, {puzzle.cars} cars
    {puzzle.opening} from column {puzzle.summit_column}, to depth {face.valley_depth}
    {puzzle.words.join(" ")}
    ledges {ledges.join(" ")}
    rocks {rocks.join(" ")}
    """
}

fn fingerprint(first: LineNumber, last: LineNumber) -> Text {
  var hash = sha256.Sha256()
  for number in first..=last { hash.add("{describe(network.find(number))}\n") }
  codec.hex(hash.digest()[..6])
}

test "a description has the whole puzzle" {
  expect describe(network.find(1)) == """
    1 Winter Halt, 2 cars
    WINTER from column 4, to depth 15
    DREDGE DRIFTING DRIVER EGGSHELL GNOCCHI GNOME RECIPE RELAY RESERVOIR REWARD YACHT YAWNING
    ledges 8-9/3 4-5/6 1-2/9 8-9/9* 10-11/11 5-6/11*
    rocks 3/8 1/4 11/4 0/13 12/9
    """
}

test "line 1000 is the one that the owner gave" {
  expect describe(network.find(1000)) == """
    1000 Shunter's Drop, 2 cars
    SHUNTER from column 3, to depth 17
    DEEPEN DELEGATES DERAILED DETERMINES RECEIVER RELIEVED REPEATED REPORTER REST RETALIATES RETIRED REVELER SENSATION SENSIBLE
    ledges 8-9/4+ 2-4/8+ 6-8/10* 1-3/13* 9-11/13-
    rocks 1/4 12/5 11/9 12/15
    """
}

test "the map has its ten lines in order, by their opening words" {
  expect network.charted.map(listing => network.find(listing.number).puzzle.opening).join(" ")
    == "WINTER SHELTER RAVINE ZEBRA DROPLETS STRANGER DANGLED FALCON TERMINAL SHUNTER"
}

test "each line on the map is the puzzle that it always was" {
  (number, pinned) = each(
    (1, "b353ef8ddb03"),
    (2, "382ef5922ca2"),
    (3, "a354f9b63aa7"),
    (4, "84e3779808df"),
    (5, "e786df5ebeae"),
    (6, "d1cb48bf3c08"),
    (7, "3a54395ddb7a"),
    (8, "7daecc84c10d"),
    (9, "bbf42f16e9e1"),
  )
  expect fingerprint(number, number) == pinned
}

test "each uncharted line is the puzzle that it always was" {
  set_time_limit(10m)
  (first, last, pinned) = each(
    (10, 99, "d991a03b0df2"),
    (100, 199, "57397ca600d8"),
    (200, 299, "fc82196c7594"),
    (300, 399, "c7066c34c568"),
    (400, 499, "cda5793b2b30"),
    (500, 599, "ac864e1b2f2e"),
    (600, 699, "f8bad0ccf1d8"),
    (700, 799, "ffb085333c69"),
    (800, 899, "644aff7a5de3"),
    (900, 999, "39ea0d8b77d3"),
    (1001, 1099, "ecb4b95fb594"),
  )
  expect fingerprint(first, last) == pinned
}

// The tests above run as native code, and the page makes its puzzles in JavaScript.
test "an address opens the puzzle that was pinned" with test_tabs {
  found = network.find(each(10, 404, 999, 1001, 1050, 1099))
  tab = open_tab("/?line={found.number}")
  expect tab.texts(css(".panel h2")) == [found.name] and track(tab) == found.puzzle.opening
  expect tab.texts(css(".word span")) == found.puzzle.words
}
