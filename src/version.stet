// One version of an exam: the order of its questions, and of each question's options.
import ./exam { Exam, Letter, Question, max_options }

// One place on a paper. It shows the master's question `question`, and its printed option `i` is
// the master's option `options[i]`.
pub data Slot { question: Size, options: List<Letter> } where options.size <= max_options

pub data Version { slots: List<Slot> }

// Whether `order` has each of the numbers below `count` exactly once, and nothing else.
pub spec fn has_each_once(order: [Int], count: Int) -> Bool {
  order.size == count
    and (every number in order { 0 <= number < count })
    and (every number in 0..count { order.has(number) })
    and (every j in 0..count {
      every i in 0..j { order[i] != order[j] }
    })
}

pub proof fn each_once_is_permutation(order: [Int], count: Int) {
  require has_each_once(order, count)

  claim is_permutation(order, range_list(0, count))

  prove every number in 0..count {
    order.count_of(number) == range_list(0, count).count_of(number)
  }
}

// Whether nothing comes between two questions that share a passage. `passages` has each question's
// passage, in the printed order.
pub spec fn stay_together(passages: [Size?]) -> Bool {
  every last in 0..passages.size {
    every first in 0..last {
      every between in first..last {
        if passages[last] is not none and passages[first] == passages[last] {
          passages[between] == passages[last]
        }
      }
    }
  }
}

pub spec fn shows_fairly(slot: Slot, question: Question) -> Bool {
  has_each_once(slot.options.map(option => Int(option)), question.options.size)
    and every i, option in question.options {
      if option.is_fixed { slot.options[i] == i }
    }
}

// All that a version has to be. This is rule 2 of NOTES.md.
pub spec fn is_fair(version: Version, master: Exam) -> Bool {
  has_each_once(version.slots.map(slot => Int(slot.question)), master.questions.size)
    and (every slot in version.slots {
      slot.question < master.questions.size and shows_fairly(slot, master.questions[slot.question])
    })
    and stay_together(version.slots.map(slot => master.questions.get(slot.question)?.passage))
}

fn check_each_once(order: [Int], count: Size) -> Bool {
  claim result == has_each_once(order, count)

  if order.size != count { return false }
  var seen = List.filled(count, false)
  for at, number in order {
    invariant every n in 0..count { seen[n] == order[..at].has(n) }
    invariant every j in 0..at {
      0 <= order[j] < count and every i in 0..j { order[i] != order[j] }
    }

    if number < 0 or number >= count or seen[number] { return false }
    seen[number] = true
  }

  seen.all(is_seen => is_seen)
}

fn check_together(passages: [Size?]) -> Bool {
  claim result == stay_together(passages)

  for at, passage in passages {
    begins_here = passage is not none and at > 0 and passages[at - 1] != passage
    if begins_here and passages[..at].has(passage) { return false }
  }

  true
}

fn Slot.is_valid(self, question: Question) -> Bool {
  claim result == shows_fairly(self, question)

  if not check_each_once(@options.map(option => Int(option)), question.options.size) {
    return false
  }

  for i, option in question.options {
    if option.is_fixed and @options[i] != i { return false }
  }

  true
}

// Every version passes through this check, whether it was just drawn or read from a file.
pub fn Version.is_valid(self, master: Exam) -> Bool {
  claim result == is_fair(self, master)

  check_each_once(@slots.map(slot => Int(slot.question)), master.questions.size)
    and @slots.all(slot => slot.is_valid(master.questions[slot.question]))
    and check_together(@slots.map(slot => master.questions.get(slot.question)?.passage))
}

// Whether each letter of `key` is the one that's printed beside the right option in its place.
pub spec fn is_key(key: [u8], printed: Version, master: Exam) -> Bool {
  key.size == printed.slots.size and every at, slot in printed.slots {
    slot.question < master.questions.size
      and 'A' <= key[at] < 'A' + slot.options.size
      and slot.options[key[at] - 'A'] == master.questions[slot.question].key
  }
}

// Returns the letter that's printed beside the right option of each question, in the printed order.
pub fn Version.key(self, master: Exam) -> List<u8> {
  claim is_key(result, self, master)

  @slots.map(slot => {
    printed = slot.options.find(master.questions[slot.question].key)
    exam.letter(printed else panic("a valid version prints every option"))
  })
}
