// Makes the scholars' choices in their two texts.
import ./classify { Finding }
import ./combined { Scholar }
import ./markup { Token }
import ./places { Place, Section }
import ./weave { Stretch }

pub type Choice = scholar(Scholar) | own(List<Token>)

// What's marked on a sheet. A place is known by its index among the sections.
pub data Choices {
  layout: Scholar? = none,
  habits: Map<Finding, Scholar> = Map(),
  places: Map<Size, Choice> = Map(),
}

// The scholar who has been chosen for every difference in a place. A line break is one too.
fn Choices.by_habit(self, place: Place) -> Scholar? {
  scholar = try @habits.get(try place.findings.first())
  if place.breaks_differ and @layout != scholar { return none }

  if place.findings.all(finding => @habits.get(finding) == scholar) { scholar } else { none }
}

pub fn Choices.for_place(self, at: Size, place: Place) -> Choice? {
  @places.get(at) else @by_habit(place).map(scholar => Choice.scholar(scholar))
}

fn agreed(tokens: [Token]) -> Stretch { Stretch { a: tokens, b: tokens } }

fn chosen(stretch: Stretch, scholar: Scholar?) -> Stretch {
  match scholar {
    some(:a) => agreed(stretch.a)
    some(:b) => agreed(stretch.b)
    none => stretch
  }
}

// Puts `own` in place of a reading's words. If it has none, the other's say how they're parted.
fn reworded(reading: [Token], other: [Token], own: [Token]) -> List<Token> {
  around = places.parted(if places.parted(reading).words.is_empty() { other } else { reading })
  around.lead + places.parted(own).words + around.trail
}

fn settled_section(section: Section, choice: Choice?, layout: Scholar?) -> Stretch {
  Stretch { a, b, .. } = section.stretch
  match choice {
    some(:scholar(scholar)) => chosen(section.stretch, scholar)
    some(:own(own)) => chosen(Stretch { a: reworded(a, b, own), b: reworded(b, a, own) }, layout)
    none => chosen(section.stretch, if section.place is none { layout } else { none })
  }
}

// One stretch for each section. The scholars have the same tokens wherever they've chosen.
pub fn settled(sections: [Section], choices: Choices) -> List<Stretch> {
  // A sheet without a line for the layout leaves none of it open.
  layout: Scholar? = if places.layouts_differ(sections) { choices.layout } else { :a }
  var stretches = List<Stretch>()
  for at, section in sections {
    choice = if section.place is some(place) { choices.for_place(at, place) } else { none }
    stretches.push(settled_section(section, choice, layout))
  }

  stretches
}

// One scholar's text, with the choices in it.
pub fn text_of(stretches: [Stretch], scholar: Scholar) -> Text {
  stretches.map(each => markup.spell(if scholar is :a { each.a } else { each.b })).join("")
}

pub fn transcription(stretches: [Stretch]) -> Text { combined.write(weave.parts_of(stretches)) }
