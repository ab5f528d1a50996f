// Makes up the entries of a clinic's log, for the demo, the benchmark and the tests.
import random

const supplies: List<Text> = [
  "gloves", "saline", "insulin", "gauze", "syringes", "amoxicillin", "measles vaccine", "diesel",
]

const staff: List<Text> = ["amara", "joseph", "grace", "musa"]

// The same seed gives the same entries.
pub fn entries(count: Size, seed: Int = 1) -> List<List<u8>> {
  var rng = random.new(seed)
  List.filled_by(count, i => {
    day = 1 + i / 4
    person = staff[rng.below(staff.size)]
    text = if rng.below(2) == 0 {
      "day {day} delivery: {1 + rng.below(60)} {supplies[rng.below(supplies.size)]}, {person}"
    } else {
      "day {day} generator ok, fuel {10 + rng.below(90)}%, {person}"
    }

    text.into_bytes()
  })
}
