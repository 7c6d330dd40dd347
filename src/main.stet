// The command line, and the messages for its user.
import cli
import io
import system
import ./exam { Exam }
import ./guessing
import ./new_exam
import ./paper
import ./pieces
import ./plan
import ./report { Reporter, Totals }
import ./rulings { Rulings }
import ./scoring
import ./seeds { Seed }
import ./shuffle
import ./suspects
import ./version { Version }

// Makes shuffled versions of an exam, and scores their answer sheets in the master order.
type Command =
  | check(exam: cli.File)  // look for mistakes in an exam
  // shuffle an exam, and save the orders in a new plan
  | make(exam: cli.File, plan: cli.File, Make)
  | paper(exam: cli.File, plan: cli.File, code: VersionCode)  // print one version's question paper
  | score(exam: cli.File, plan: cli.File, sheets: cli.FileOrDash, Score)  // score the answer sheets

data Make {
  versions: VersionCount = 4,  // how many versions to make
  seed: Seed?,                 // the whole seed that a run printed, to repeat it, or any number
}

data Score {
  out: cli.File,             // the folder for scores.csv and the other reports
  margin: suspects.Margin?,  // flag a sheet if another version gives it this many more marks
  rulings: cli.File?,        // apply the examiners' rulings that are in this file
  allow_repeats: Bool,       // don't look for repeated candidates, and leave no repeats.csv
}

// No plan that fits in memory has more versions than this.
type VersionCount = Int where 1 <= it <= 4_294_967_295
type VersionCode = Int where it >= 1

Command is cli.Cli
Make is cli.Cli { versions as "-n --versions" }
Score is cli.Cli { out as "-o --out FOLDER", rulings as "--rulings FILE" }

// A reason to stop, in words for the user. Whichever function reads an input words what's wrong
// with it, so the commands fail only with this or an `io.Error`, and `main` prints either.
type Refusal { message: Text }

// Unlike `Console.print`, this fails if the output is lost.
fn print(lines: Str) { io.write_stdout("{lines}\n") }

fn read_exam(file: cli.File) -> Exam {
  source = io.read_text(file.path())
  exam.parse(source) catch mistake { fail Refusal { message: "{file.text()}: {mistake}" } }
}

// Reads an exam that has yet to be printed, and warns of options that a shuffle would spoil.
fn read_new_exam(file: cli.File) -> Exam {
  source = io.read_text(file.path())
  checked = new_exam.parse(source) catch mistake {
    fail Refusal { message: "{file.text()}: {mistake}" }
  }

  for line in checked.lines_naming_movable {
    io.print_error(
      "unscramble: warning: {file.text()}: line {line}: this option names options by their "
        + "letters, which can change between versions, so add ! to each one that it names"
    )
  }

  checked.master
}

fn read_plan(master: Exam, file: cli.File) -> List<Version> {
  claim if succeeds {
    every printed in result { version.is_fair(printed, master) }
  }

  claim if succeeds {
    any plan.decode(given, _) returned versions { given == master and versions == result }
  }

  text = io.read(file.path())
  plan.decode(master, text) catch e {
    reason = match e {
      :unreadable(why) => "this isn't a plan: {why}"
      :other_exam => "this plan is for another exam, or more than the key has been edited since"
      :unfair(code) => "version {code} is damaged"
      :edited => "this plan has been changed since it was made"
    }

    fail Refusal { message: "{file.text()}: {reason}" }
  }
}

fn read_rulings(given: cli.File?, master: Exam, version_count: Size) -> Rulings {
  file = given else return Rulings.without_file(master)
  text = io.read(file.path())
  rulings.parse(file.text(), text, master, version_count) catch mistake {
    fail Refusal { message: "{file.text()}: {mistake}" }
  }
}

fn check(exam_file: cli.File) -> u8 {
  master = read_new_exam(exam_file)
  questions = master.questions.size.with_noun("question", "questions")
  passages = master.passages.size.with_noun("passage", "passages")
  fixed = master.questions.sum(question => question.options.count(option => option.is_fixed))
  print("{questions}, {passages}, {fixed.with_noun("fixed option", "fixed options")}")
  0
}

fn make(exam_file: cli.File, plan_file: cli.File, options: Make) -> u8 {
  master = read_new_exam(exam_file)
  if options.seed is some(given) and not given.suits(master) {
    fail Refusal { message: "seed {given} is for another exam, or the exam or its key has changed" }
  }

  seed = Seed.new(options.seed?.number else Random.bytes(8).load_le64(0), master)
  versions = shuffle.make_versions(master, options.versions, seed.number) catch e {
    orders = e.possible.with_noun("order", "orders")
    fail Refusal { message: "{exam_file.text()} has only {orders}, so ask for fewer versions" }
  }

  // Papers that were printed from a plan can't be scored without it.
  io.save_new(
    plan_file.path(),
    plan.encode(master, seed.number, versions),
  ) catch io.Error { reason: :exists, .. } {
    fail Refusal { message: "{plan_file.text()} already exists, and a plan is never replaced" }
  }

  margin = suspects.default_margin(master.questions.size)
  if suspects.first_alike(versions.map(made => made.key(master)), margin) is some((first, second)) {
    io.print_error(
      "unscramble: warning: the keys of versions {first + 1} and {second + 1} are so alike that a "
        + "sheet with one's code for the other's won't be flagged"
    )
  }

  print("made {versions.size.with_noun("version", "versions")} with seed {seed}")
  0
}

fn print_paper(exam_file: cli.File, plan_file: cli.File, code: VersionCode) -> u8 {
  // What's printed is the version that the plan has for this code, with that code at its top.
  claim if succeeds {
    any read_plan(master, _) returned versions {
      versions.get(code - 1) is some(printed)
        and io.printed() == paper.showing(master, printed, code)
    }
  }

  master = read_exam(exam_file)
  versions = read_plan(master, plan_file)
  printed = versions.get(code - 1)
    else fail Refusal { message: "{plan_file.text()}: the last version is {versions.size}" }

  page = paper.render(master, printed, code)
  io.with_stdout(add => add(page))
  0
}

fn refuse_to_overwrite(input: Path, folder: Path) {
  if scoring.report_replacing(input, folder) is some(name) {
    fail Refusal { message: "the report {name} would replace an input, so choose another folder" }
  }
}

// Saves the reports, and puts each reason that the run may be refused in the user's words.
fn score_sheets(reporter: Reporter, sheets: cli.FileOrDash, folder: Path) -> Totals {
  name = sheets.file()?.text() else "standard input"
  scoring.save_reports(reporter, pieces.open(sheets.path()), folder) catch e {
    message = match e {
      io.Error { reason: :changed, .. } =>
        "{name}: the sheets changed during this run, so score them again"
      scoring.NoSheets(_) => "{name}: there are no sheets to score"
      scoring.Misfit(misfit) => "{misfit.file_name}: {misfit.mistake}"
      io.Error(other) => fail other
    }

    fail Refusal { message }
  }
}

// Returns 1 if any sheet needs review or is a repeat, or the plan may be the wrong one.
fn score(exam_file: cli.File, plan_file: cli.File, sheets: cli.FileOrDash, options: Score) -> u8 {
  // Sheets are only scored against the versions of a plan that was accepted for this exam.
  claim before Reporter.new(master, versions, _, _, _) {
    any read_plan(given, _) returned listed { given == master and listed == versions }
  }

  claim before scoring.save_reports(used, _, _, _) {
    any Reporter.new(_, _, _, _, _) returned made { identical(made, used) }
  }

  master = read_exam(exam_file)
  versions = read_plan(master, plan_file)
  ruled = read_rulings(options.rulings, master, versions.size)
  margin = options.margin else suspects.default_margin(ruled.scheme.full_marks())
  reporter = Reporter.new(master, versions, ruled, margin, finds_repeats: not options.allow_repeats)

  folder = options.out.path()
  refuse_to_overwrite(exam_file.path(), folder)
  refuse_to_overwrite(plan_file.path(), folder)
  refuse_to_overwrite(sheets.path() else "/dev/stdin", folder)
  if options.rulings is some(file) { refuse_to_overwrite(file.path(), folder) }

  totals = score_sheets(reporter, sheets, folder)
  doubts_plan = guessing.is_close(reporter.rulings.scheme, totals.scored, totals.marks_earned)
  if doubts_plan {
    io.print_error(
      "unscramble: warning: the scores are close to guessing, so the plan may not be the one that "
        + "was printed"
    )
  }

  print(reporter.summary(totals))
  if doubts_plan or totals.flagged + totals.unscored + totals.repeated > 0 { 1 } else { 0 }
}

fn run(command: Command) -> u8 {
  match command {
    :check(exam_file) => check(exam_file)
    :make(exam_file, plan_file, options) => make(exam_file, plan_file, options)
    :paper(exam_file, plan_file, code) => print_paper(exam_file, plan_file, code)
    :score(exam_file, plan_file, sheets, options) => score(exam_file, plan_file, sheets, options)
  }
}

fn read_command() -> Command {
  command = cli.read<Command>("unscramble", reject_repeats: true)

  // `reject_repeats` lets a flag be given twice. What follows `--` is only operands.
  arguments = Env.args()
  before_operands = arguments.split_where(argument => argument == "--")[0]
  if before_operands.count(argument => argument == "--allow-repeats") > 1 {
    fail cli.invalid("unscramble", "--allow-repeats was given twice")
  }

  command
}

fn main() -> u8 {
  command = read_command() catch e { return cli.report(e) }
  run(command) catch e {
    message = match e {
      Refusal(refusal) => refusal.message
      io.Error(error) => "{error.unquoted()}"
    }

    io.report(2, "unscramble: {system.unquoted_line(message)}")
  }
}
