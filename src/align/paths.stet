// What the searches for the best way to pair two rows of words have in common. Here a point counts
// words, and a higher score is better. Each search fills in its own table, since their rules
// differ:
// - skips.stet may pair one word with two, so it works forward from each point. A skip may start
//   anywhere, but has to end before a passage.
// - wording.stet pairs words one to one, and lets a gap cover any number. A skip has to lie between
//   two pairs of words that are the same.
// - likeness.stet charges nothing for a word without a partner, so it needs no skips.
import ./alignment { Point }

// How many words of each scholar are passed.
pub data Move { a: u32, b: u32 }

pub fn Move.is_skip(self) -> Bool { @a == 0 or @b == 0 }

pub fn Move.from(self, start: Point) -> Point { Point { a: start.a + @a, b: start.b + @b } }

// It's less than any real score, and leaves room to add one to it.
const unreached = Int.min_value() / 2

// The best score so far at a point, and the move that gives it.
pub data Way { score: Int = unreached, move: Move = Move { a: 0, b: 0 } }

pub fn Way.take_if_better(edit self, score: Int, move: Move) {
  if score > @score { self = Way { score, move } }
}

pub fn Way.take_unless_worse(edit self, score: Int, move: Move) {
  if score >= @score { self = Way { score, move } }
}

// The best place so far in a row or a column of the table for a skip to start.
pub data Peak { score: Int = unreached, at: Size = 0 }

// Of two that are as good, the later one makes the shorter skip.
pub fn Peak.raise(edit self, score: Int, at: Size) {
  if score >= @score { self = Peak { score, at } }
}

pub data Leg { start: Point, move: Move }

pub fn Leg.end(self) -> Point { @move.from(@start) }

// `last_moves` has the last move of the best way to each point up to `end`, row by row.
pub fn path_to(end: Point, last_moves: [Move]) -> List<Leg> {
  var path = List<Leg>(), at = end
  while at.a + at.b > 0 {
    move = last_moves[at.a * (end.b + 1) + at.b]
    at = Point { a: at.a - move.a, b: at.b - move.b }
    path.push(Leg { start: at, move })
  }

  path.reverse()
  path
}
