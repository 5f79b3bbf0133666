// Finds the differences of practice that repeatedly divide the two scholars.
import ./classify { Finding }
import ./collate { Disagreement }

pub data Habit { finding: Finding, places: List<Disagreement> }

// The commonest comes first, and equally common ones are in order of appearance.
pub fn find(disagreements: [Disagreement]) -> List<Habit> {
  var places = Map<Finding, List<Disagreement>>()
  for disagreement in disagreements {
    for finding in disagreement.findings { places.get_or_insert(finding, []).push(disagreement) }
  }

  all = places.map((finding, found_at) => Habit { finding, places: found_at })
  all.filter(habit => habit.places.size >= 2).sorted_by(habit => -habit.places.size)
}
