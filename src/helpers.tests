// Generates exams for the other tests.
import random { Rng }
import ./exam { Exam }

pub const sample_exam: Str = embed "../sample/exam.txt"

// Returns the text of an exam with some passages and fixed options, and sometimes all 26 letters.
// The text of question 7 is "q7", and that of its option 2 is "q7o2".
pub fn any_exam_text(question_count: Size, edit rng: Rng) -> Text {
  var source = "", left_in_passage = 0
  for question in 0..question_count {
    if left_in_passage == 0 and rng.chance(0.2) {
      left_in_passage = min(rng.between(1, 4), question_count - question)
      source.add("passage: p{question}\n")
    }

    source.add("question: q{question}\n")
    option_count = if rng.chance(0.1) { rng.between(15, 26) } else { rng.between(2, 5) }
    key = rng.below(option_count)
    for option in 0..option_count {
      source.add(if option == key { "*" } else { "-" })
      source.add(if rng.chance(0.15) { "!" } else { "" })
      source.add(" q{question}o{option}\n")
    }

    if left_in_passage == 1 { source.add("end\n") }
    if left_in_passage > 0 { left_in_passage -= 1 }
  }

  source
}

pub fn any_exam(question_count: Size, edit rng: Rng) -> Exam {
  exam.parse(any_exam_text(question_count, edit rng))
}
