// The mark scheme: which options earn each master question's mark. It begins as the exam's key, and
// the examiners' rulings may change it.
import ./exam { Exam, Letter, max_options }
import ./version { Slot, Version }

// A question that's withdrawn has no right option. One that's credited keeps the exam's, but any
// letter earns its mark.
pub data Entry { option_count: Size, right: List<Letter>, is_credited: Bool = false }
  where 2 <= option_count <= max_options, not (is_credited and right.is_empty())

pub fn Entry.is_withdrawn(self) -> Bool { @right.is_empty() }

pub fn Entry.has_ruling(self) -> Bool { @is_credited or @right.size != 1 }

pub data Scheme { questions: List<Entry> }

pub fn Scheme.of(master: Exam) -> Scheme {
  claim result.questions.size == master.questions.size
  claim every at, question in master.questions {
    result.questions[at].right == [question.key] and not result.questions[at].is_credited
  }

  Scheme {
    questions: master.questions.map(question => Entry {
      option_count: question.options.size,
      right: [question.key],
    }),
  }
}

pub fn Scheme.full_marks(self) -> Size { @questions.count(entry => not entry.is_withdrawn()) }

// Whether an answer, in the master's letters, earns the question's mark. A credit covers a stray
// letter, but not a blank or a double mark, by rule 3 of NOTES.md.
pub spec fn Scheme.is_right(self, question: Int, answer: u8) -> Bool {
  entry = @questions.get(question) else return false
  if entry.is_credited { return answer != '-' and answer != '*' }
  any option in entry.right { answer == 'A' + option }
}

// Whether this is the earlier scheme with a credit for one question that remained.
pub spec fn Scheme.adds_credit(self, earlier: Scheme, question: Size) -> Bool {
  @questions.size == earlier.questions.size
    and question < @questions.size
    and @questions[question].is_credited
    and not earlier.questions[question].is_withdrawn()
    and every at, entry in @questions { at == question or entry == earlier.questions[at] }
}

// A scheme in one version's order and letters. A mark is right if any layer has it in its place, so
// there's just one layer unless some question has several right options. In a place that's
// `credited`, every letter is right.
pub data Key { size: Size, layers: List<List<u8>>, credited: List<Bool> }
  where layers.size > 0, credited.size == size, every layer in layers { layer.size == size }

pub spec fn Key.has(self, place: Int, mark: u8) -> Bool {
  (@credited.get(place) == true and 'A' <= mark <= 'Z')
    or any layer in @layers { layer.get(place) == mark }
}

// What a key has for a withdrawn question. No sheet can have this mark.
const no_letter: u8 = 0

// Whether the letter is printed beside one of the question's right options, or is any letter and
// the question is credited.
pub spec fn Scheme.is_right_in(self, slot: Slot, letter: u8) -> Bool {
  if @questions.get(slot.question)?.is_credited == true { return 'A' <= letter <= 'Z' }
  slot.options.get(Int(letter) - 'A') is some(option) and @is_right(slot.question, u8('A' + option))
}

// Whether the key has, in each place, the letters that are right and no other mark.
pub spec fn Scheme.has_key(self, key: Key, printed: Version) -> Bool {
  key.size == printed.slots.size and every place, slot in printed.slots {
    every mark: u8 {
      if mark != no_letter { key.has(place, mark) == @is_right_in(slot, mark) }
    }
  }
}

// A question with too few right options for the layer repeats its first.
fn Entry.letter_in(self, slot: Slot, layer: Size) -> u8 {
  claim if @right.is_empty() {
    result == no_letter
  } else {
    slot.options.get(Int(result) - 'A') == @right[if layer < @right.size { layer } else { 0 }]
  }

  if @is_withdrawn() { return no_letter }
  printed = slot.options.find(@right[if layer < @right.size { layer } else { 0 }])
  exam.letter(printed else panic("a valid version prints every option"))
}

pub fn Scheme.key_for(self, printed: Version) -> Key {
  proved require every slot in printed.slots {
    version.has_each_once(slot.options.map(option => Int(option)), slot.options.size)
  }

  claim @has_key(result, printed)

  var layer_count: Size = 1
  for at, entry in @questions {
    invariant every done in 0..at { @questions[done].right.size <= layer_count }

    layer_count = max(layer_count, entry.right.size)
  }

  layers = List.filled_by(
    layer_count,
    layer => printed.slots.map(slot => @questions[slot.question].letter_in(slot, layer)),
  )

  prove every place, slot in printed.slots {
    every i, option in @questions[slot.question].right {
      slot.options.get(Int(layers[i][place]) - 'A') == option
    }
  }

  credited = printed.slots.map(slot => @questions[slot.question].is_credited)
  Key { size: printed.slots.size, layers, credited }
}
