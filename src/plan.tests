import random
import ./helpers { any_exam }
import ./shuffle

const source = "question: One\n* a\n- b\nquestion: Two\n- c\n* d\n-! e\n"

fn small_plan() -> Text {
  slots: List<Slot> = [
    Slot { question: 1, options: [1, 0, 2] },
    Slot { question: 0, options: [0, 1] },
  ]
  encode(exam.parse(source), 5, [Version { slots }])
}

test "a plan reads back" (seed: u64) {
  var rng = random.new(seed)
  master = any_exam(12, edit rng)
  versions = shuffle.make_versions(master, 3, seed)
  expect decode(master, encode(master, seed, versions)) == versions
}

// If this changes, the plans of exams that are already printed can no longer be read.
test "the file's form" {
  expect small_plan()
    == `{"exam":"57ffc511c466acae73348a1d268d057c2a60722dccbfe7652823b660090bdde6","seed":"5",`
      + `"versions":[[{"question":2,"options":"BAC"},{"question":1,"options":"AB"}]]}`
      + "\n"
}

test "the key can be corrected after printing" {
  expect decode(exam.parse(source.replace("* a\n- b", "- a\n* b")), small_plan()) succeeds
}

test "any other change to the exam is refused" {
  changed = each(
    source.replace("* a\n- b", "- b\n* a"),
    source.replace("One", "Uno"),
    source.replace("-! e", "- e"),
    "passage: P\n{source}end",
    source + "question: Three\n* f\n- g",
  )
  expect decode(exam.parse(changed), small_plan()) fails :other_exam
}

test "a damaged plan is refused" {
  master = exam.parse(source)
  expect decode(master, small_plan().replace("BAC", "BBC")) fails :unfair(1)
  expect decode(master, small_plan().replace("BAC", "CAB")) fails :unfair(1)
  expect decode(master, small_plan().replace(`:2,`, `:3,`)) fails :unfair(1)
  expect decode(master, small_plan().replace(`:2,`, `:0,`)) fails :unreadable(_)
  expect decode(master, small_plan().replace("BAC", "bac")) fails :unreadable(_)
  expect decode(master, small_plan()[..120]) fails :unreadable(_)
}
