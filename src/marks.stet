// What the marks on one sheet mean, in the plainest terms. The vector code builds its lookup tables
// from `to_master`, and is tested against `unscramble` and `score`.
import ./exam { Exam, letter }
import ./version { Slot, Version, is_fair }

pub const blank: u8 = '-'
pub const double: u8 = '*'

// What a letter becomes if its question has no such option, as with E where there are four.
pub const stray: u8 = '?'

// Returns what a mark in this place on the paper is called in the master copy.
pub fn to_master(slot: Slot, mark: u8) -> u8 {
  claim if mark == '-' or mark == '*' { result == mark }

  // Only the letter of a printed option becomes an answer, and it becomes that option.
  claim ('A' <= result <= 'Z') == ('A' <= mark < 'A' + slot.options.size)
  claim every i, option in slot.options {
    if mark == 'A' + i { result == 'A' + option }
  }

  if mark == blank or mark == double { return mark }
  option = slot.options.get(Int(mark) - 'A') else return stray
  letter(option)
}

// Returns a sheet's answers in the master's order, and with the master's letters.
pub fn unscramble(printed: Version, sheet: [u8]) -> List<u8> {
  require sheet.size == printed.slots.size
  proved require every slot in printed.slots { slot.question < sheet.size }
  proved require every j in 0..sheet.size {
    every i in 0..j { printed.slots[i].question != printed.slots[j].question }
  }

  claim never panics
  claim result.size == sheet.size
  claim every at, slot in printed.slots { result[slot.question] == to_master(slot, sheet[at]) }

  var answers = List.filled(sheet.size, blank)
  for at, slot in printed.slots { answers[slot.question] = to_master(slot, sheet[at]) }
  answers
}

// Returns the marks that answers in the master order earn.
pub fn score(master: Exam, answers: [u8]) -> Int {
  require answers.size == master.questions.size

  // Blank and double marks earn nothing.
  claim result <= answers.count(answer => answer != '-' and answer != '*')

  var total = 0
  for at, answer in answers {
    if answer == letter(master.questions[at].key) { total += 1 }
  }

  total
}

// Whether a candidate who sat this version, and made these choices, would hand in this sheet. The
// choices are in the master's terms, so they're the same whichever version was sat.
spec fn is_sheet_for(choices: [u8], printed: Version, sheet: [u8]) -> Bool {
  sheet.size == printed.slots.size
    and choices.size == sheet.size
    and every at, slot in printed.slots {
      slot.question < choices.size and is_mark_for(choices[slot.question], slot, sheet[at])
    }
}

spec fn is_mark_for(choice: u8, slot: Slot, mark: u8) -> Bool {
  if choice == '-' or choice == '*' { return mark == choice }
  any i in 0..slot.options.size { mark == 'A' + i and choice == 'A' + slot.options[i] }
}

// Unscrambling gives back just what the candidate chose.
pub proof fn choices_come_back(master: Exam, choices: [u8], printed: Version, sheet: [u8]) {
  require is_fair(printed, master), is_sheet_for(choices, printed, sheet)

  claim unscramble(printed, sheet) == choices
}

// The same choices earn the same score on any two versions. This is rule 1 of NOTES.md.
pub proof fn same_choices_same_score(
  master: Exam,
  choices: [u8],
  first: Version,
  first_sheet: [u8],
  second: Version,
  second_sheet: [u8],
) {
  require is_fair(first, master), is_sheet_for(choices, first, first_sheet)
  require is_fair(second, master), is_sheet_for(choices, second, second_sheet)

  claim score(master, unscramble(first, first_sheet))
    == score(master, unscramble(second, second_sheet))

  // Both sheets unscramble to the choices themselves, so it's the same list that is scored.
  choices_come_back(master, choices, first, first_sheet)
  choices_come_back(master, choices, second, second_sheet)  // As for the first.
}
