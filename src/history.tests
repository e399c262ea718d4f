import ./controls { Controls }

// A history of these clarities, of which the first was read at `start`.
fn history_of(start: Time, clarities: [Int]) -> History {
  var history = History.new()
  for at, clarity in clarities {
    reading = Reading {
      controls: Controls {},
      sewage_flow: 0,
      oxygen: 0.0,
      settled_grams: 0,
      microbe_grams: 0,
      waste_out: 0.0,
      clarity,
    }

    history.add(start + at * interval, reading)
  }

  history
}

test "columns begin on the hour, and a brief alarm isn't averaged away" {
  history = history_of(45, [100, 200, 200, 200, 40, 80, 100])
  expect history.columns(:clarity, 60, 9) == [
    Column { value: 100.0, is_alarming: false },
    Column { value: 160.0, is_alarming: true },
    Column { value: 90.0, is_alarming: false },
  ]
  expect history.columns(:clarity, 60, 2).map(column => column.value) == [160.0, 90.0]
  expect history.column_starts(60, 9) == [0, 60, 120] and history.column_starts(60, 2) == [60, 120]
}

test "the columns start at every hour that has a reading" {
  history = history_of(45, [100, 100, 100, 100, 100, 100])
  expect history.column_starts(60, 9) == [0, 60, 120]
  expect history.column_starts(60, 1) == [120] and history.column_starts(60, 0) == []
}

test "the last fortnight is kept" {
  history = history_of(0, List.filled(20 * 96, 100))
  expect history.columns(:clarity, day, 99).size == 14
  expect history.column_starts(day, 99).first() == 6 * day
}

expect History.new().columns(:clarity, 60, 9).is_empty()

test "a column of differences has only the times at which both histories have a reading" {
  mine = history_of(45, [100, 100, 90, 200, 200, 70, 70])
  theirs = history_of(45, [100, 100, 100])
  expect mine.differences(theirs, :clarity, 60, 9) == [some(0.0), some(-5.0), none]
  expect mine.differences(theirs, :clarity, 15, 5) == [some(-10.0), none, none, none, none]
  expect theirs.differences(mine, :clarity, 60, 9) == [some(0.0), some(5.0)]
}
