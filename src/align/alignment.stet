// An alignment is a row of columns, each of which passes a visible sign of one text or of both.
import ../layers { Layers }
import ./costs { cost_alone, cost_together }
import ./slots { Slot }

pub type Step = both | only_a | only_b

// How much of each transcription has been passed. It counts visible signs, unless its user says
// otherwise.
pub data Point { a: Size, b: Size }

// How far A is ahead of B.
pub fn Point.shift(self) -> Int { @a - @b }

// Whether fewer signs have been passed in all. That also orders the points of different alignments.
pub fn Point.is_before(self, other: Point) -> Bool { @a + @b < other.a + other.b }

pub data Column {
  start: Point,
  step: Step,
  supplied: Size? = none,  // A lone sign may be tied to this one of the other's supplied letters.
  is_apart: Bool = false,  // It's in two words that are compared apart from the gap beside them.

  // What recording.stet has noted of a sign that faces nothing. No other module sets these.
  is_set_aside: Bool = false,  // Its correction has no like at its place, or in its word's partner.
  is_compared_whole: Bool = false,  // Its word is compared with a partner as if it had no tags.
}

pub fn Column.is_tied(self) -> Bool { @supplied is not none }

pub fn Column.supplied_by_a(self) -> Size? {
  if @step is :only_b { @supplied } else { none }
}

pub fn Column.supplied_by_b(self) -> Size? {
  if @step is :only_a { @supplied } else { none }
}

pub fn Column.end(self) -> Point {
  Point {
    a: if @step is :only_b { @start.a } else { @start.a + 1 },
    b: if @step is :only_a { @start.b } else { @start.b + 1 },
  }
}

// The same column, if the scholars changed places.
pub fn Column.mirrored(self) -> Column {
  step: Step = match @step {
    :both => :both
    :only_a => :only_b
    :only_b => :only_a
  }

  Column { ..self, start: Point { a: @start.b, b: @start.a }, step }
}

pub fn Column.agrees(self, a: [Slot], b: [Slot]) -> Bool {
  @step is :both and a[@start.a].id == b[@start.b].id
}

pub fn Column.is_conflict(self, a: [Slot], b: [Slot]) -> Bool {
  if @is_tied() { return false }

  cost = match @step {
    :both => cost_together(a[@start.a], b[@start.b])
    :only_a => cost_alone(a[@start.a], b.get(@start.b))
    :only_b => cost_alone(b[@start.b], a.get(@start.a))
  }

  cost >= costs.conflict
}

pub fn mirrored(columns: [Column]) -> List<Column> { columns.map(column => column.mirrored()) }

pub fn end_of(columns: [Column]) -> Point { columns[columns.size - 1].end() }

// The point before each of some columns, and the one after the last.
pub fn points_of(columns: [Column]) -> List<Point> {
  columns.map(column => column.start) + [end_of(columns)]
}

// How many columns come before a point, if the alignment goes through it.
pub fn index_of(columns: [Column], at: Point) -> Size {
  columns.partition_point(column => column.start.is_before(at))
}

fn goes_through(columns: [Column], at: Point) -> Bool {
  (columns.get(index_of(columns, at))?.start else end_of(columns)) == at
}

// Whether the signs between two points face just each other.
pub fn lines_up(columns: [Column], start: Point, end: Point) -> Bool {
  goes_through(columns, start) and goes_through(columns, end)
}

// Whether each column has a sign of both texts, and it's the same one.
pub spec fn all_agree(columns: [Column], a: Layers, b: Layers) -> Bool {
  every column in columns {
    column.step is :both
      and a.visible.get(column.start.a)?.sign == b.visible.get(column.start.b)?.sign
  }
}

// An alignment that's being built, and how far it has got.
pub data Alignment { columns: List<Column> = [], end: Point = Point { a: 0, b: 0 } }

pub fn Alignment.follow(edit self, path: [Step]) {
  for step in path {
    column = Column { start: @end, step }
    @end = column.end()
    @columns.push(column)
  }
}
