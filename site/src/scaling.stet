// Lets someone set their points by feel, and leave the arithmetic to the app.
import ../../share/settlement { Points, points_each }

// Returns 100 points in the proportions of `given`, or as near as whole numbers allow. Each point
// goes in turn to the issue that's furthest short of its due.
pub fn scale_to_fit(given: [Points]) -> List<Points> {
  claim result.size == given.size
  claim if not given.is_empty() { result.sum() == 100 }

  total = given.sum()
  var scaled = List.filled(given.size, Points(0))
  for dealt in 0..points_each {
    invariant scaled.size == given.size and scaled.sum() == dealt

    shortfalls = List.filled_by(given.size, i => given[i] * points_each - scaled[i] * total)
    largest = shortfalls.max() else break
    scaled[shortfalls.find(largest) else never] += 1
  }

  scaled
}

expect scale_to_fit([80, 80, 40, 0]) == [40, 40, 20, 0]
expect scale_to_fit([0, 1, 1, 1]) == [0, 34, 33, 33]
expect scale_to_fit([1, 2]) == [33, 67]
