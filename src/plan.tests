import random
import ./helpers { any_exam, sample_exam }
import ./shuffle

const source = "question: One\n* a\n- b\nquestion: Two\n- c\n* d\n-! e\n"

fn small_plan() -> Text {
  slots: List<Slot> = [
    Slot { question: 1, options: [1, 0, 2] },
    Slot { question: 0, options: [0, 1] },
  ]
  encode(exam.parse(source), 5, [Version { slots }])
}

test "a plan reads back" (seed: u64) {
  var rng = random.new(seed)
  master = any_exam(12, edit rng)
  versions = shuffle.make_versions(master, 3, seed)
  expect decode(master, encode(master, seed, versions)) == versions
}

// If this changes, the plans of exams that are already printed can no longer be read.
test "the file's form" {
  expect small_plan()
    == `{"exam":"57ffc511c466acae73348a1d268d057c2a60722dccbfe7652823b660090bdde6","seed":"5",`
      + `"versions":[[{"question":2,"options":"BAC"},{"question":1,"options":"AB"}]],`
      + `"checksum":"eafe91c96fb9146f65ebe94b2f31aeec3b96076a3015a27f03df0fd52c76a444"}`
      + "\n"
}

test "the key can be corrected after printing" {
  expect decode(exam.parse(source.replace("* a\n- b", "- a\n* b")), small_plan()) succeeds
}

test "a plan refuses any change to its exam but the key" {
  changed = each(
    source.replace("* a\n- b", "- b\n* a"),
    source.replace("One", "Uno"),
    source.replace("-! e", "- e"),
    "passage: P\n{source}end",
    source + "question: Three\n* f\n- g",
  )
  expect decode(exam.parse(changed), small_plan()) fails :other_exam
}

test "a plan refuses a change to the title, a passage, an option or the order of the questions" {
  (first, second) = ("question: One\n* a\n- b\n", "question: Two\n* a\n- b\n")
  whole = "title: T\npassage: P\n{first}{second}end\n"
  changed = each(
    whole.replace("title: T", "title: U"),
    whole.replace("passage: P", "passage: Q"),
    whole.replace("- b", "- c"),
    whole.replace(first + second, second + first),
    whole.replace("{second}end\n", "end\n{second}"),
  )

  made = encode(exam.parse(whole), 1, shuffle.make_versions(exam.parse(whole), 2, 1))
  expect decode(exam.parse(changed), made) fails :other_exam
}

test "a damaged plan is refused" {
  master = exam.parse(source)
  expect decode(master, small_plan().replace("BAC", "BBC")) fails :unfair(1)
  expect decode(master, small_plan().replace("BAC", "CAB")) fails :unfair(1)
  expect decode(master, small_plan().replace(`:2,`, `:3,`)) fails :unfair(1)
  expect decode(master, small_plan().replace(`:2,`, `:0,`)) fails :unreadable(_)
  expect decode(master, small_plan().replace("BAC", "bac")) fails :unreadable(_)
  expect decode(master, small_plan()[..120]) fails :unreadable(_)
}

test "a plan can be laid out in another way" {
  spaced = small_plan().replace(",", ",\r\n  ").replace(":", ": ")
  expect decode(exam.parse(source), spaced) == decode(exam.parse(source), small_plan())
}

// An earlier release made this from the sample, with `--versions 4 --seed 2027`.
const earlier_plan: Str = embed "../sample/plan-without-checksum.json"

test "a plan from an earlier release is still read, even once the key has been corrected" {
  corrected = sample_exam.replace("* Mercury\n- Venus", "- Mercury\n* Venus")
  expect decode(exam.parse(each("{sample_exam}", corrected)), earlier_plan)
    == shuffle.make_versions(exam.parse(sample_exam), 4, 2027)
}

// Each of these leaves every version fair.
type Edit = swap_versions | drop_version | repeat_version | move_questions | move_options | reseed

test "a plan that was edited after it was made is refused, with a checksum or without" {
  master = exam.parse(sample_exam)
  made = each(encode(master, 2027, shuffle.make_versions(master, 4, 2027)), "{earlier_plan}")
  var saved = json.decode<SavedPlan>(made)
  expect decode(master, json.encode(saved)) succeeds

  at = each(0..3)
  match each(Edit.all) {
    :swap_versions => saved.versions.swap(at, at + 1)
    :drop_version => saved.versions.remove(at)
    :repeat_version => saved.versions[at + 1] = saved.versions[at]
    :move_questions => saved.versions[at].reverse()
    :move_options => for edit slot in saved.versions[at] {
      if slot.question == 1 { slot.options = slot.options[1..] + slot.options[..1] }
    }
    :reseed => saved.seed = ["1", "", "x"][at]
  }

  expect decode(master, json.encode(saved)) fails :edited
}

test "a checksum shows a swap even if the seed could have drawn either order" {
  master = exam.parse("question: Is it?\n* Yes\n- No")
  var saved = json.decode<SavedPlan>(encode(master, 1, shuffle.make_versions(master, 2, 1)))
  saved.versions.swap(0, 1)
  expect decode(master, json.encode(saved)) fails :edited
}
