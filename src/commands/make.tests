// The tests of `make` and its seeds.
import random
import server/scenarios { CommandResult, check_concurrent, read_file, run_command, write_file }
import ../exam
import ../helpers { any_exam_text, sample_exam }
import ../main { QuestionCount, refused, versions_in, with_tool }
import ../plan

// Makes plan.json, and returns the seed that `make` prints.
fn printed_seed(exam_name: Str, options: Str) -> Text {
  printed = run_command("make {exam_name} plan.json {options}").stdout
  (_, some(seed)) = printed.cut_text(" with seed ") else panic("no seed was printed")
  "{seed.trim()}"
}

type ExamEdit = comment | move_key | fix_option | add_option | add_question | reword

fn edited(source: Str, change: ExamEdit, question: Int) -> Text {
  asked = "question: q{question}\n"
  (before, some(rest)) = source.cut_text(asked) else panic("there's no such question")
  before + asked + match change {
    :comment => "# Checked\n{rest}"
    :move_key => replace_first(replace_first(rest, "*", "+"), "-", "*").replace("+", "-")
    :fix_option => replace_first(rest, " ", "! ").replace("!!", "")
    :add_option => "- more\n{rest}"
    :add_question => "* yes\n- no\nquestion: more\n{rest}"
    :reword => "| more\n{rest}"
  }
}

fn replace_first(text: Str, from: Str, to: Str) -> Text {
  (before, some(after)) = text.cut_text(from) else panic("there's no {from}")
  "{before}{to}{after}"
}

test "make saves a plan, and never replaces one" with scenarios {
  with_tool(() => {
    // If the seed's check changes, seeds that were printed earlier can no longer be used.
    expect run_command("make exam.txt plan.json -n 3 --seed 1")
      == CommandResult { stdout: "made 3 versions with seed 1-0e41426d\n" }
    saved = read_file("plan.json") else panic("no plan was saved")
    expect plan.decode(exam.parse(sample_exam), saved).size == 3

    expect run_command("make exam.txt plan.json")
      == refused("plan.json already exists, and a plan is never replaced")
    expect read_file("plan.json") == saved
  })
}

test "make refuses a number of versions that's impossible" with scenarios {
  with_tool(() => {
    write_file("tiny.txt", "question: Is it?\n* Yes\n- No")
    expect run_command("make tiny.txt plan.json")
      == refused("tiny.txt has only 2 orders, so ask for fewer versions")
    expect run_command("make exam.txt plan.json -n 0").exit_code == 2
    expect run_command("make tiny.txt plan.json -n 92337203685477580").exit_code == 2
    expect read_file("plan.json") is none
  })
}

test "of two runs that make one plan at once, only one succeeds" with scenarios {
  with_tool(
    () => check_concurrent("make exam.txt p -n 2 --seed 1", "make exam.txt p -n 2 --seed 2")
  )
}

test "make warns of versions that a wrong code couldn't be seen between" with scenarios {
  with_tool(() => {
    write_file("fixed.txt", "question: One\n*! Yes\n- No\nquestion: Two\n*! Yes\n- No")
    made = run_command("make fixed.txt plan.json -n 2")
    expect made.exit_code == 0 and made.stderr.contains("the keys of versions 1 and 2 are so alike")
  })
}

test "a printed seed doesn't make other versions once the key has been corrected" with scenarios {
  with_tool(() => {
    seed = printed_seed("exam.txt", "--seed 2027")
    expect seed == "2027-867f2f6c"

    write_file("exam.txt", sample_exam.replace("* Mercury\n- Venus", "- Mercury\n* Venus"))
    expect run_command("make exam.txt again.json --seed {seed}")
      == refused("seed {seed} is for another exam, or the exam or its key has changed")
    expect read_file("again.json") is none
  })
}

test "a printed seed makes the same versions or none, whatever has been done to the exam" (
  size: QuestionCount,
  change: ExamEdit,
  chosen_seed: u64?,
  seed: u64,
) with scenarios {
  var rng = random.new(seed)
  source = any_exam_text(size, edit rng)
  changed = edited(source, change, rng.below(size))
  with_tool(() => {
    write_file("any.txt", source)
    printed = printed_seed("any.txt", chosen_seed.map(n => "-n 3 --seed {n}") else "-n 3")

    // Asking for more versions leaves the first ones as they were.
    write_file("any.txt", changed)
    again = run_command("make any.txt again.json -n 4 --seed {printed}")
    if again.exit_code == 0 {
      expect versions_in("again.json", changed)[..3] == versions_in("plan.json", source)
    } else {
      expect change is not :comment and again.exit_code == 2 and read_file("again.json") is none
    }
  })
}
