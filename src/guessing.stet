// Tells when a sitting's scores are close to guessing, as they are against the wrong plan.
import ./exam { max_options }
import ./scheme { Entry, Scheme }

const fewest_sheets = 5

// A mark is counted in this many parts, so that a guess at any question earns a whole number of
// them.
const parts = 26_771_144_400

claim every option_count in 2..=max_options { parts % option_count == 0 }

// Returns the parts of a mark that a guess at the question is worth.
fn guess_at(entry: Entry) -> i128 {
  if entry.is_credited { parts } else { i128(parts / entry.option_count) * entry.right.size }
}

// Whether there are enough sheets to tell, and their exact mean is less than a fifth of the way
// from the guessing score to full marks.
pub fn is_close(key: Scheme, sheet_count: Int, marks_earned: Int) -> Bool {
  // A class with 60% is left in peace, unless rulings credit a question, or make most of its
  // options right.
  claim if 5 * marks_earned >= 3 * sheet_count * key.full_marks()
      and key.questions.all(
        entry => not entry.is_credited and 2 * entry.right.size <= entry.option_count
      ) {
    not result
  }

  // Whatever the exam and the rulings, one with 20% never passes unnoticed.
  claim if sheet_count >= 5
      and key.full_marks() > 0
      and 5 * marks_earned <= sheet_count * key.full_marks() {
    result
  }

  guessing = key.questions.sum(entry => guess_at(entry))
  full_marks = i128(key.full_marks()) * parts
  gained = i128(marks_earned) * parts - sheet_count * guessing
  sheet_count >= fewest_sheets and 5 * gained < sheet_count * (full_marks - guessing)
}
