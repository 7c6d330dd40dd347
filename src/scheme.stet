// The mark scheme: which options earn each master question's mark. It begins as the exam's key, and
// the examiners' rulings may change it.
import ./exam { Exam, Letter, max_options }

// A question that's withdrawn has no right option.
pub data Entry { option_count: Size, right: List<Letter> } where 2 <= option_count <= max_options

pub fn Entry.is_withdrawn(self) -> Bool { @right.is_empty() }

pub data Scheme { questions: List<Entry> }

pub fn Scheme.of(master: Exam) -> Scheme {
  claim result.questions.size == master.questions.size
  claim every at, question in master.questions { result.questions[at].right == [question.key] }

  Scheme {
    questions: master.questions.map(question => Entry {
      option_count: question.options.size,
      right: [question.key],
    }),
  }
}

pub fn Scheme.full_marks(self) -> Size { @questions.count(entry => not entry.is_withdrawn()) }
