import ./winter_halt { winter_halt }

pub fn winter_play(words: Str) -> Play {
  var current = Play(winter_halt(), winter_halt().start())
  for word in words.words() { current.lay(word) }
  current
}

test "short of the valley, the train can't be sent and no ride can end" {
  var current = winter_play(each("", "RECIPE", "REWARD DRIFTING"))
  expect not current.send_train()
  expect not current.end_ride()
  expect current.ride_time(3.0) == 0.0 and current.stamps().is_empty()
}

test "the stamps come when the ride ends, and not before" {
  var current = winter_play("REWARD DRIFTING GNOCCHI")
  expect not current.end_ride()
  expect current.ride_time(3.0) == 0.0 and current.stamps().is_empty()
  expect current.send_train()
  expect current.ride_time(3.0) == 3.0 and current.stamps().is_empty()
  expect current.end_ride()
  expect current.ride_time(3.0) == 8.75 and current.stamps() == [:arrived, :express]
}
