// The seed that `make` prints and takes, such as `2027-1f0c93ab`. The versions that a number draws
// depend on the exam, and even on its key, so a printed seed ends with a check of both.
import codec
import sha256
import ./exam { Exam }
import ./plan

const check_size = 8

// A number that the user chose has no check.
pub data Seed { number: u64, check: Text? }

pub Seed is Shown {
  fn text(self) -> Text {
    if @check is some(check) { "{@number}-{check}" } else { "{@number}" }
  }
}

pub Seed is FromText {
  misfit = "must be a number, or a seed that make printed"

  fn read(text: Str) -> Seed? {
    (digits, check) = text.cut('-')
    if check is some(given) and given.size != check_size { return none }
    Seed { number: try digits.to_u64(), check: check.map(given => "{given}") }
  }
}

pub fn Seed.new(number: u64, master: Exam) -> Seed {
  var described = "seed {number}\nexam {plan.fingerprint(master)}\nkey "
  for question in master.questions { described.push(exam.letter(question.key)) }
  Seed { number, check: "{codec.hex(sha256.sha256(described))[..check_size]}" }
}

// Whether the seed was printed for this exam with this key, or is just a number.
pub fn Seed.suits(self, master: Exam) -> Bool {
  @check is none or self == Seed.new(@number, master)
}
