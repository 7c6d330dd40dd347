// The tests of `paper`, and that a sheet which is filled in from one is scored as it was meant.
import random
import server/scenarios { CommandResult, run_command, write_file }
import ../exam
import ../helpers { any_exam_text, any_scheme, sample_exam }
import ../main { QuestionCount, lines_of, refused, with_tool }

// A candidate's choice for a question: an option's number in the master copy, or one of these.
const left_blank = -1
const marked_twice = -2

// Fills in a sheet as a candidate does, knowing nothing but the printed paper. It relies on
// `any_exam_text` to name each question and option in its text.
fn fill_in(printed_paper: Str, choices: [Int]) -> Text {
  var sheet = "", question = 0
  for line in printed_paper.lines() {
    (label, some(text)) = line.trim().cut_text(". q") else continue
    (question_number, option_number) = text.cut('o')
    if option_number is some(option) {
      if option.to_int() == choices[question] { sheet.add(label) }
    } else {
      question = question_number.to_int() else panic("not a question: {line}")
      if choices[question] == left_blank { sheet.add("-") }
      if choices[question] == marked_twice { sheet.add("*") }
    }
  }

  sheet
}

const tides = """
  title: Tides

  question: Which is a mammal?
  - Shark
  * Dolphin
  - Trout
  -! None of the above

  passage: Tides are caused mainly by the Moon.
  | Most coasts have two high tides a day.
  question: What mainly causes tides?
  * The Moon
  - The wind
  question: How many high tides
  | are there in a day?
  - One
  * Two
  - Four
  end

  """

const first_of_tides = `[{"question":1,"options":"CABD"},{"question":2,"options":"BA"},`
  + `{"question":3,"options":"CAB"}]`

const second_of_tides = `[{"question":2,"options":"AB"},{"question":3,"options":"CAB"},`
  + `{"question":1,"options":"BCAD"}]`

// The checksum is that of `first_of_tides` and then `second_of_tides`.
fn plan_of_tides(versions: [Str]) -> Text {
  `{"exam":"00fa0c1eb09c8c9f9b44d4ccc1f0b4683ca5685f87b01f7d744c7b774649afe6","seed":"3",`
    + "\"versions\":[{versions.join(",")}],"
    + `"checksum":"8d9b4bddca622c3baf1d172b19304ffe19bbe24b80639243bae99f618f5c4abb"}`
}

test "paper prints a saved plan's version in full, unless its versions were swapped"
    with scenarios {
  with_tool(() => {
    write_file("tides.txt", tides)
    write_file("plan.json", plan_of_tides([first_of_tides, second_of_tides]))
    expect run_command("paper tides.txt plan.json 2") == CommandResult {
      stdout: """
        Tides
        Version 2. Mark this number on your answer sheet.

        Read this passage, and then answer questions 1 to 2.

            Tides are caused mainly by the Moon.
            Most coasts have two high tides a day.

        1. What mainly causes tides?
           A. The Moon
           B. The wind

        2. How many high tides
           are there in a day?
           A. Four
           B. One
           C. Two

        3. Which is a mammal?
           A. Dolphin
           B. Trout
           C. Shark
           D. None of the above

        """,
    }

    write_file("swapped.json", plan_of_tides([second_of_tides, first_of_tides]))
    expect run_command("paper tides.txt swapped.json 2")
      == refused("swapped.json: this plan has been changed since it was made")
  })
}

test "paper prints a version of the exam that the plan was made from" with scenarios {
  with_tool(() => {
    _ = run_command("make exam.txt plan.json --seed 1")
    expect run_command("paper exam.txt plan.json 4").stdout.contains("\nVersion 4. ")
    expect run_command("paper exam.txt plan.json 5") == refused("plan.json: the last version is 4")
    expect run_command("paper exam.txt exam.txt 1").stderr.contains("this isn't a plan")

    write_file("edited.txt", sample_exam.replace("- Venus\n- Earth", "- Earth\n- Venus"))
    expect run_command("paper edited.txt plan.json 1") == refused(
      "plan.json: this plan is for another exam, or more than the key has been edited since"
    )
  })
}

test "the same choices, made on any printed paper, get the same answers and score" (
  size: QuestionCount,
  seed: u64,
) with scenarios {
  var rng = random.new(seed)
  source = any_exam_text(size, edit rng)
  questions = exam.parse(source).questions
  choices = questions.map(question => rng.between(marked_twice, question.options.size - 1))

  var answers = "", earned = 0, earned_as_ruled = 0, ruled = ""
  key = any_scheme(exam.parse(source), edit rng)
  for at, choice in choices {
    answers.push("*-ABCDEFGHIJKLMNOPQRSTUVWXYZ"[choice + 2])
    if choice == questions[at].key { earned += 1 }
    if key.questions[at].is_withdrawn() { ruled.add("withdraw,{at + 1}\n") }
    if key.questions[at].is_credited {
      ruled.add("credit,{at + 1}\n")
      if choice >= 0 { earned_as_ruled += 1 }
      continue
    }

    for option in key.questions[at].right {
      if option == choice { earned_as_ruled += 1 }
      if option != questions[at].key { ruled.add("accept,{at + 1},{Char(exam.letter(option))}\n") }
    }
  }

  with_tool(() => {
    write_file("any.txt", source)
    expect run_command("make any.txt plan.json -n 3 --seed {seed}").exit_code == 0

    var scanned = ""
    for code in 1..=3 {
      printed_paper = run_command("paper any.txt plan.json {code}").stdout
      scanned.add("ann{code},{code},{fill_in(printed_paper, choices)}\n")
    }

    // No sheet can gain this margin, so none is flagged.
    expect run_command("score any.txt plan.json - -o out --margin 99", input: scanned).exit_code
      == 0
    expect lines_of("out/scores.csv")[1..]
      == [1, 2, 3].map(code => "ann{code},{code},{earned},no,{answers}")

    // So they do under any rulings, even if it takes one to give a sheet its code.
    write_file("rulings.csv", "{ruled}version,2,ann2,2")
    command = "score any.txt plan.json - -o out --margin 99 --rulings rulings.csv"
    expect run_command(command, input: scanned.replace("ann2,2,", "ann2,1,")).exit_code == 0
    expect lines_of("out/scores.csv")[1..]
      == [1, 2, 3].map(code => "ann{code},{code},{earned_as_ruled},no,{answers}")
  })
}
