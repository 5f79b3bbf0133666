// Makes the scholars' choices in their two texts.
import ./combined { Scholar }
import ./markup { Token }
import ./places { Section }
import ./weave { Stretch }

// What's marked on a sheet. A place is known by its index among the sections.
pub data Choices { layout: Scholar? = none, places: Map<Size, Scholar> = Map() }

pub fn Choices.for_place(self, at: Size) -> Scholar? { @places.get(at) }

fn agreed(tokens: [Token]) -> Stretch { Stretch { a: tokens, b: tokens } }

fn chosen(stretch: Stretch, scholar: Scholar?) -> Stretch {
  match scholar {
    some(:a) => agreed(stretch.a)
    some(:b) => agreed(stretch.b)
    none => stretch
  }
}

// One stretch for each section. The scholars have the same tokens wherever they've chosen.
pub fn settled(sections: [Section], choices: Choices) -> List<Stretch> {
  // A sheet without a line for the layout leaves none of it open.
  layout: Scholar? = if places.layouts_differ(sections) { choices.layout } else { :a }
  var stretches = List<Stretch>()
  for at, section in sections {
    stretches.push(
      chosen(section.stretch, if section.place is none { layout } else { choices.for_place(at) })
    )
  }

  stretches
}

// One scholar's text, with the choices in it.
pub fn text_of(stretches: [Stretch], scholar: Scholar) -> Text {
  stretches.map(each => markup.spell(if scholar is :a { each.a } else { each.b })).join("")
}

pub fn transcription(stretches: [Stretch]) -> Text { combined.write(weave.parts_of(stretches)) }
