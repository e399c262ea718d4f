// The gauges' recent readings, for the charts.
import ./calendar { Time, day }
import ./gauges { Gauge, Reading }

pub const interval = 15
const max_readings = 14 * day / interval

// `latest` is the time of the last reading. The others are `interval` minutes apart.
pub type History { readings: Deque<Reading> = Deque(), latest: Time = 0 }

pub fn History.new() -> History { History {} }

pub fn History.add(edit self, now: Time, reading: Reading) {
  require now % interval == 0 and (@readings.size == 0 or now == @latest + interval)

  @readings.push_back(reading)
  if @readings.size > max_readings { _ = @readings.pop_front() }
  @latest = now
}

// One column of a chart: the mean of its readings, and whether any of them was alarming.
pub data Column { value: F64, is_alarming: Bool }

fn History.earliest(self) -> Int { @latest - (@readings.size - 1) * interval }

// When each of a chart's last `count` columns begins, or as many as there are, oldest first. That's
// at a multiple of `minutes`, so that a column keeps its shape as the chart scrolls.
pub fn History.column_starts(self, minutes: Int, count: Size) -> List<Time> {
  require minutes >= interval and minutes % interval == 0

  if @readings.size == 0 { return [] }
  end = @latest / minutes + 1
  first = max(@earliest() / minutes, end - count)
  List.filled_by(end - first, at => Time((first + at) * minutes))
}

// A column for each of the `column_starts`.
pub fn History.columns(self, gauge: Gauge, minutes: Int, count: Size) -> List<Column> {
  @column_starts(minutes, count).map(start => {
    // The oldest column and the newest may have only some of their readings.
    offset = (start - @earliest()) / interval
    (first, end) = (max(offset, 0), min(offset + minutes / interval, @readings.size))
    var total = 0.0, is_alarming = false
    for at in first..end {
      total += @readings[at].value(gauge)
      if @readings[at].is_alarming(gauge) { is_alarming = true }
    }

    Column { value: total / F64(end - first), is_alarming }
  })
}

fn History.reading_at(self, time: Time) -> Reading? {
  @readings.get(@readings.size - 1 - (@latest - time) / interval)
}

// For each of this history's `columns`, the mean of its readings less the other's at the same
// times. That's none if the other has no reading in the column.
pub fn History.differences(
  self,
  other: History,
  gauge: Gauge,
  minutes: Int,
  count: Size,
) -> List<F64?> {
  @column_starts(minutes, count).map(start => {
    var total = 0.0, pairs = 0
    for time in start..start + minutes by interval {
      mine = @reading_at(time) else continue
      theirs = other.reading_at(time) else continue
      total += mine.difference(theirs, gauge)
      pairs += 1
    }

    if pairs == 0 { none } else { some(total / F64(pairs)) }
  })
}
