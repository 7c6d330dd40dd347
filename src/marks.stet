// What the marks on one sheet mean, in the plainest terms. The vector code builds its lookup tables
// from `to_master`, and is tested against `unscramble` and `score`.
import ./exam { Exam, letter }
import ./scheme { Entry, Key, Scheme }
import ./version { Slot, Version, is_fair }

pub const blank: u8 = '-'
pub const double: u8 = '*'

// What a letter becomes if its question has no such option, as with E where there are four.
pub const stray: u8 = '?'

// Whether these are all marks that a sheet can have.
pub spec fn are_marks(sheet: [u8]) -> Bool {
  every mark in sheet { is_mark(mark) }
}

pub spec fn is_mark(byte: u8) -> Bool { 'A' <= byte <= 'Z' or byte == '-' or byte == '*' }

// Returns what a mark in this place on the paper is called in the master copy.
pub fn to_master(slot: Slot, mark: u8) -> u8 {
  claim if mark == '-' or mark == '*' { result == mark }

  // Only the letter of a printed option becomes an answer, and it becomes that option.
  claim ('A' <= result <= 'Z') == ('A' <= mark < 'A' + slot.options.size)
  claim every i, option in slot.options {
    if mark == 'A' + i { result == 'A' + option }
  }

  if mark == blank or mark == double { return mark }
  option = slot.options.get(Int(mark) - 'A') else return stray
  letter(option)
}

// Whether each mark on the sheet is among the answers, at its master question and in its letters.
pub spec fn are_answers_on(answers: [u8], printed: Version, sheet: [u8]) -> Bool {
  sheet.size == printed.slots.size
    and answers.size == sheet.size
    and every at, slot in printed.slots {
      slot.question < answers.size and answers[slot.question] == to_master(slot, sheet[at])
    }
}

// Returns a sheet's answers in the master's order, and with the master's letters.
pub fn unscramble(printed: Version, sheet: [u8]) -> List<u8> {
  require sheet.size == printed.slots.size
  proved require every slot in printed.slots { slot.question < sheet.size }
  proved require every j in 0..sheet.size {
    every i in 0..j { printed.slots[i].question != printed.slots[j].question }
  }

  claim never panics
  claim are_answers_on(result, printed, sheet)

  var answers = List.filled(sheet.size, blank)
  for at, slot in printed.slots { answers[slot.question] = to_master(slot, sheet[at]) }
  answers
}

pub proof fn answers_are_unique(master: Exam, printed: Version, sheet: [u8], answers: [u8]) {
  require is_fair(printed, master), are_answers_on(answers, printed, sheet)

  claim unscramble(printed, sheet) == answers
}

// The number of master questions whose answer earns the mark.
pub spec fn right_count(ruled: Scheme, answers: [u8]) -> Int {
  range_list(0, answers.size).count(at => is_right(ruled, answers, at))
}

spec fn is_right(ruled: Scheme, answers: [u8], at: Int) -> Bool {
  answers.get(at) is some(answer) and ruled.is_right(at, answer)
}

pub spec fn is_match(key: Key, sheet: [u8], at: Int) -> Bool {
  sheet.get(at) is some(mark) and key.has(at, mark)
}

// The number of a key's places at which the sheet has one of the key's letters.
pub spec fn matches(key: Key, sheet: [u8]) -> Int {
  range_list(0, key.size).count(at => is_match(key, sheet, at))
}

// Whether an answer, in the master's letters, earns its question's mark.
pub fn earns_mark(entry: Entry, answer: u8) -> Bool {
  if entry.is_credited { return answer != blank and answer != double }
  entry.right.any(option => answer == letter(option))
}

// Returns the marks that answers in the master order earn.
pub fn score(ruled: Scheme, answers: [u8]) -> Int {
  require answers.size == ruled.questions.size

  claim result == right_count(ruled, answers)

  // Blank and double marks earn nothing, and nor does a withdrawn question.
  claim result <= answers.count(answer => answer != '-' and answer != '*')
  claim result <= ruled.full_marks()

  var total = 0
  for at, answer in answers {
    if earns_mark(ruled.questions[at], answer) { total += 1 }
  }

  total
}

// A credit never lowers a score, and changes no other question's mark. This is rule 12 of NOTES.md.
pub proof fn credit_only_adds(earlier: Scheme, credited: Scheme, question: Size, answers: [u8]) {
  require credited.adds_credit(earlier, question), answers.size == earlier.questions.size

  claim right_count(earlier, answers)
    <= right_count(credited, answers)
    <= right_count(earlier, answers) + 1
  claim every at, answer in answers {
    at == question or credited.is_right(at, answer) == earlier.is_right(at, answer)
  }

  // Every letter earns the mark, even a stray one, and it's still out of the same total.
  claim every slot: Slot {
    every mark: u8 {
      if is_mark(mark) {
        credited.is_right(question, to_master(slot, mark)) == ('A' <= mark <= 'Z')
      }
    }
  }

  claim credited.full_marks() == earlier.full_marks()
}

// Comparing a sheet with its printed key, as the command does, counts its right answers.
pub proof fn key_counts_right_answers(
  master: Exam,
  ruled: Scheme,
  printed: Version,
  key: Key,
  sheet: [u8],
  answers: [u8],
) {
  require is_fair(printed, master), ruled.has_key(key, printed)
  require are_marks(sheet), are_answers_on(answers, printed, sheet)

  claim matches(key, sheet) == right_count(ruled, answers)

  spec order = printed.slots.map(slot => Int(slot.question))

  prove every n in 0..=key.size {
    range_list(0, n).count(at => is_match(key, sheet, at))
      == order[..n].count(at => is_right(ruled, answers, at))
  }

  version.each_once_is_permutation(order, key.size)
}

// Whether a candidate who sat this version, and made these choices, would hand in this sheet. The
// choices are in the master's terms, so they're the same whichever version was sat.
pub spec fn is_sheet_for(choices: [u8], printed: Version, sheet: [u8]) -> Bool {
  sheet.size == printed.slots.size
    and choices.size == sheet.size
    and every at, slot in printed.slots {
      slot.question < choices.size and is_mark_for(choices[slot.question], slot, sheet[at])
    }
}

spec fn is_mark_for(choice: u8, slot: Slot, mark: u8) -> Bool {
  if choice == '-' or choice == '*' { return mark == choice }
  if choice == '?' { return 'A' + slot.options.size <= mark <= 'Z' }
  any i in 0..slot.options.size { mark == 'A' + i and choice == 'A' + slot.options[i] }
}

// Unscrambling gives back just what the candidate chose.
pub proof fn choices_come_back(master: Exam, choices: [u8], printed: Version, sheet: [u8]) {
  require is_fair(printed, master), is_sheet_for(choices, printed, sheet)

  claim unscramble(printed, sheet) == choices
}

// The same choices earn the same score on any two versions, under any scheme. This is rule 1 of
// NOTES.md.
pub proof fn same_choices_same_score(
  master: Exam,
  ruled: Scheme,
  choices: [u8],
  first: Version,
  first_sheet: [u8],
  second: Version,
  second_sheet: [u8],
) {
  require ruled.questions.size == master.questions.size
  require is_fair(first, master), is_sheet_for(choices, first, first_sheet)
  require is_fair(second, master), is_sheet_for(choices, second, second_sheet)

  claim score(ruled, unscramble(first, first_sheet))
    == score(ruled, unscramble(second, second_sheet))

  // Both sheets unscramble to the choices themselves, so it's the same list that is scored.
  choices_come_back(master, choices, first, first_sheet)
  choices_come_back(master, choices, second, second_sheet)  // As for the first.
}
