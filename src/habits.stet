// Finds the differences of practice that repeatedly divide the two scholars.
import ./classify/finding { Finding }
import ./collate { Disagreement }

// Each place is an index into the disagreements, since one of those may show thousands of habits.
pub data Habit { finding: Finding, places: List<Size> }

// The commonest comes first, and equally common ones are in order of appearance.
pub fn find(disagreements: [Disagreement]) -> List<Habit> {
  var places = Map<Finding, List<Size>>()
  for at, disagreement in disagreements {
    for finding in disagreement.findings { places.get_or_insert(finding, []).push(at) }
  }

  all = places.map((finding, found_at) => Habit { finding, places: found_at })
  all.filter(habit => habit.places.size >= 2).sorted_by(habit => -habit.places.size)
}
