// Gaps of unknown length cover each other so cheaply that many in a row may slip out of step, just
// to line up their spaces. This puts the same signs back in step.
import ./alignment { Alignment, Column, Point, Step, index_of }
import ./slots { Slot, same_signs }

pub fn straightened(columns: [Column], a: [Slot], b: [Slot]) -> List<Column> {
  var done = Alignment {}, departures = Map<Int, Point>()
  for column in columns {
    done.follow([column.step])
    if column.step is :both { continue }

    departures[column.start.shift()] = column.start
    start = departures.get(done.end.shift()) else continue
    end = done.end
    at = index_of(done.columns, start)
    if done.columns[at].start == start
        and same_signs(a[start.a..end.a], b[start.b..end.b])
        and a[start.a..end.a].any(slot => slot.loss == :unbounded) {
      done.columns.truncate(at)
      done.end = start
      done.follow(List.filled(end.a - start.a, Step.both))
    }
  }

  done.columns
}
