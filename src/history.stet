// The gauges' recent readings, for the charts.
import ./calendar { Time, day }
import ./gauges { Gauge, Reading }

pub const interval = 15
const max_readings = 14 * day / interval

// `latest` is the time of the last reading. The others are `interval` minutes apart.
pub type History { readings: Deque<Reading> = Deque(), latest: Time = 0 }

pub fn History.new() -> History { History {} }

pub fn History.add(edit self, now: Time, reading: Reading) {
  require now % interval == 0 and (@readings.size == 0 or now == @latest + interval)

  @readings.push_back(reading)
  if @readings.size > max_readings { _ = @readings.pop_front() }
  @latest = now
}

// One column of a chart: the mean of its readings, and whether any of them was alarming.
pub data Column { start: Time, value: F64, is_alarming: Bool }

// The last `count` columns of a chart, or as many as there are, oldest first. A column begins at a
// multiple of `minutes`, so that it keeps its shape as the chart scrolls.
pub fn History.columns(self, gauge: Gauge, minutes: Int, count: Size) -> List<Column> {
  require minutes >= interval and minutes % interval == 0

  var columns = List<Column>(), end = @readings.size
  while end > 0 and columns.size < count {
    time = @latest - (@readings.size - end) * interval
    first = max(end - 1 - time % minutes / interval, 0)
    var total = 0.0, is_alarming = false
    for at in first..end {
      total += @readings[at].value(gauge)
      if @readings[at].is_alarming(gauge) { is_alarming = true }
    }

    columns.push(Column {
      start: time - time % minutes,
      value: total / F64(end - first),
      is_alarming,
    })

    end = first
  }

  columns.reversed()
}

fn History.reading_at(self, time: Time) -> Reading? {
  @readings.get(@readings.size - 1 - (@latest - time) / interval)
}

// For each of this history's `columns`, the mean of its readings less the other's at the same
// times. That's none if the other has no reading in the column.
pub fn History.differences(
  self,
  other: History,
  gauge: Gauge,
  minutes: Int,
  count: Size,
) -> List<F64?> {
  @columns(gauge, minutes, count).map(column => {
    var total = 0.0, pairs = 0
    for time in column.start..column.start + minutes by interval {
      mine = @reading_at(time) else continue
      theirs = other.reading_at(time) else continue
      total += mine.difference(theirs, gauge)
      pairs += 1
    }

    if pairs == 0 { none } else { some(total / F64(pairs)) }
  })
}
