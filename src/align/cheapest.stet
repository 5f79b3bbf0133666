// Finds the alignment of two rows of slots that costs least.
import ./alignment { Alignment, Column, Point, Step }
import ./budget { Budget, full_budget }
import ./costs { cost_alone, cost_to_start, cost_together }
import ./slots { Slot, same_signs }

// For each point, row by row, returns the last step of the cheapest way to reach it.
fn cheapest_steps(a: [Slot], b: [Slot]) -> List<Step> {
  width = b.size + 1
  var steps = List.filled((a.size + 1) * width, Step.both)
  var above = List.filled(width, 0), row = List.filled(width, 0)
  for i in 0..=a.size {
    for j in 0..=b.size {
      cell = i * width + j
      if cell == 0 { continue }

      var best = Int.max_value()
      if i > 0 and j > 0 { best = above[j - 1] + cost_together(a[i - 1], b[j - 1]) }

      if i > 0 {
        start = cost_to_start(a[i - 1], b.get(j), follows_omission: steps[cell - width] is :only_a)
        cost = above[j] + start + cost_alone(a[i - 1], b.get(j))
        if cost <= best {
          best = cost
          steps[cell] = :only_a
        }
      }

      if j > 0 {
        start = cost_to_start(b[j - 1], a.get(i), follows_omission: steps[cell - 1] is :only_b)
        cost = row[j - 1] + start + cost_alone(b[j - 1], a.get(i))
        if cost <= best {
          best = cost
          steps[cell] = :only_b
        }
      }

      row[j] = best
    }

    swap(edit above, edit row)
  }

  steps
}

// Takes time and memory in proportion to the product of the sizes.
fn cheapest_path(a: [Slot], b: [Slot]) -> List<Step> {
  if same_signs(a, b) { return List.filled(a.size, Step.both) }

  steps = cheapest_steps(a, b)
  var path = List<Step>(), i = a.size, j = b.size
  while i > 0 or j > 0 {
    step = steps[i * (b.size + 1) + j]
    path.push(step)
    if step is not :only_b { i -= 1 }
    if step is not :only_a { j -= 1 }
  }

  path.reverse()
  path
}

// Aligns all that follows `start`. A piece that's too long has no anchors, so it's repetitive or
// the texts are unrelated. It goes through a sliding window, of which only the first half is
// trusted.
pub fn cheapest_columns(
  a: [Slot],
  b: [Slot],
  budget: Budget = full_budget,
  start: Point = Point { a: 0, b: 0 },
) -> List<Column> {
  window = budget.window()
  var done = Alignment { end: start }
  while not budget.allows(a.size - done.end.a, b.size - done.end.b) {
    path = cheapest_path(a[done.end.a..].first_items(window), b[done.end.b..].first_items(window))
    done.follow(path[..path.size.ceil_div(2)])
  }

  done.follow(cheapest_path(a[done.end.a..], b[done.end.b..]))
  done.columns
}
