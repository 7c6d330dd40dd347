// Tells when a sitting's scores are close to guessing, as they are against the wrong plan.
import ./exam { Exam, max_options }

const fewest_sheets = 5

// A mark is counted in this many parts, so that a guess at any question earns a whole number of
// them.
const parts = 26_771_144_400

claim every option_count in 2..=max_options { parts % option_count == 0 }

// Whether there are enough sheets to tell, and their exact mean is less than a fifth of the way
// from the guessing score to full marks.
pub fn is_close(master: Exam, sheet_count: Int, marks_earned: Int) -> Bool {
  // Whatever the exam, a class with 60% is left in peace, and one with 20% never passes unnoticed.
  claim if 5 * marks_earned >= 3 * sheet_count * master.questions.size { not result }
  claim if sheet_count >= 5
      and master.questions.size > 0
      and 5 * marks_earned <= sheet_count * master.questions.size {
    result
  }

  guessing = master.questions.sum(question => i128(parts / question.options.size))
  full_marks = i128(master.questions.size) * parts
  gained = i128(marks_earned) * parts - sheet_count * guessing
  sheet_count >= fewest_sheets and 5 * gained < sheet_count * (full_marks - guessing)
}
