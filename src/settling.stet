// Makes the scholars' choices in their two texts.
import ./classify { Finding }
import ./combined { Scholar }
import ./markup { Token }
import ./places { Place, Section }
import ./weave { Stretch }

// What's marked on a sheet. A place is known by its index among the sections.
pub data Choices {
  layout: Scholar? = none,
  habits: Map<Finding, Scholar> = Map(),
  places: Map<Size, Scholar> = Map(),
}

// The scholar who has been chosen for every difference in a place. A line break is one too.
fn Choices.by_habit(self, place: Place) -> Scholar? {
  scholar = try @habits.get(try place.findings.first())
  if place.breaks_differ and @layout != scholar { return none }

  if place.findings.all(finding => @habits.get(finding) == scholar) { scholar } else { none }
}

pub fn Choices.for_place(self, at: Size, place: Place) -> Scholar? {
  @places.get(at) else @by_habit(place)
}

fn agreed(tokens: [Token]) -> Stretch { Stretch { a: tokens, b: tokens } }

fn chosen(stretch: Stretch, scholar: Scholar?) -> Stretch {
  match scholar {
    some(:a) => agreed(stretch.a)
    some(:b) => agreed(stretch.b)
    none => stretch
  }
}

// One stretch for each section. The scholars have the same tokens wherever they've chosen.
pub fn settled(sections: [Section], choices: Choices) -> List<Stretch> {
  // A sheet without a line for the layout leaves none of it open.
  layout: Scholar? = if places.layouts_differ(sections) { choices.layout } else { :a }
  var stretches = List<Stretch>()
  for at, section in sections {
    scholar = if section.place is some(place) { choices.for_place(at, place) } else { layout }
    stretches.push(chosen(section.stretch, scholar))
  }

  stretches
}

// One scholar's text, with the choices in it.
pub fn text_of(stretches: [Stretch], scholar: Scholar) -> Text {
  stretches.map(each => markup.spell(if scholar is :a { each.a } else { each.b })).join("")
}

pub fn transcription(stretches: [Stretch]) -> Text { combined.write(weave.parts_of(stretches)) }
