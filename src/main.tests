// The helpers that run the real main on a simulated machine, and the tests of its command line.
// Each command's own tests are in commands/.
import server/scenarios { CommandResult, read_file, run_command, write_file }
import ./helpers { sample_exam, sample_sheets }

pub fn with_tool(scene: fn()) {
  scenarios.run(main, autostart: false, files: [("exam.txt", sample_exam)], scene)
}

pub fn refused(message: Str) -> CommandResult {
  CommandResult { exit_code: 2, stderr: "unscramble: {message}\n" }
}

pub fn lines_of(path: Str) -> List<Text> {
  (read_file(path) else panic("{path} is missing")).lines().map(line => "{line}")
}

pub type QuestionCount = Int where 4 <= it <= 36

pub fn versions_in(plan_name: Str, source: Str) -> List<Version> {
  plan.decode(exam.parse(source), read_file(plan_name) else panic("{plan_name} is missing"))
}

// Runs a scene with the plan of the sample exam that README.md makes, and the sample's sheets.
pub fn with_sample(scene: fn()) {
  with_tool(() => {
    _ = run_command("make exam.txt plan.json --seed 2027")
    write_file("sheets.csv", sample_sheets)
    write_file("one.csv", "zed,1,------------\n")
    scene()
  })
}

pub const guessing_warning =
  "unscramble: warning: the scores are close to guessing, so the plan may "
    + "not be the one that was printed\n"

// The summary of sheets of the sample exam, if none is flagged.
pub fn summary(scored: Int, mean: Str, unscored: Int = 0) -> Text {
  "{scored} scored, with a mean of {mean} out of 12\n"
    + "0 of those flagged, as another version gives at least 6 more\n"
    + "{unscored} not scored\n"
}

// Scores sheets.csv into out/, by these rulings.
pub fn score_with(ruled: Str, options: Str = "") -> CommandResult {
  write_file("rulings.csv", ruled)
  run_command("score exam.txt plan.json sheets.csv -o out --rulings rulings.csv {options}".trim())
}

pub const settling =
  "# Checked against the papers\nvoid,8,gus\nversion,6,eli,2\n\nversion,7,fay,1\n"

// Returns each of the five reports in out/, and then each one's draft.
pub fn reports_and_drafts() -> List<Text?> {
  names = ["scores.csv", "options.csv", "review.csv", "repeats.csv", "ruled.csv"]
  names.map(name => read_file("out/{name}")) + names.map(name => read_file("out/.{name}.partial"))
}

// Leaves all five of the sample's reports in out/, and returns `reports_and_drafts`.
pub fn save_earlier_reports() -> List<Text?> {
  _ = score_with(settling)
  saved = reports_and_drafts()
  expect saved[..5].all(text => text is not none) and saved[5..].all(text => text is none)
  saved
}

// Runs a scene with the sample, and expects it to leave the earlier reports, and no draft.
pub fn expect_reports_to_stay(scene: fn()) {
  with_sample(() => {
    before = save_earlier_reports()
    scene()
    expect reports_and_drafts() == before
  })
}

pub const lone_return =
  "this line has text after a carriage return, so end each line with a newline"

// Each option of each command, with two ways to give it.
table Twice | command: Str                                 | name: Str         | first: Str        | second: Str {
  versions  | "make exam.txt new.json"                     | "--versions"      | "-n2"             | "--versions 3"
  seed      | "make exam.txt new.json"                     | "--seed"          | "--seed 1"        | "--seed=2"
  out       | "score exam.txt plan.json sheets.csv"        | "--out"           | "-o out"          | "--out=other"
  margin    | "score exam.txt plan.json sheets.csv -o out" | "--margin"        | "--margin 3"      | "--margin=4"
  rulings   | "score exam.txt plan.json sheets.csv -o out" | "--rulings"       | "--rulings a.csv" | "--rulings=b.csv"
  repeats   | "score exam.txt plan.json sheets.csv -o out" | "--allow-repeats" | "--allow-repeats" | "--allow-repeats"
}

test "an option that's given twice is refused by its name, however it's spelled" with scenarios {
  twice = each(Twice.all)
  given = "{each(twice.first, twice.second)} {each(twice.first, twice.second)}"
  expect_reports_to_stay(() => {
    write_file("a.csv", "withdraw,2\n")
    write_file("b.csv", settling)
    ended = run_command("{twice.command} {given}")
    expect ended.exit_code == 2 and ended.stdout == ""
    expect ended.stderr.contains("{twice.name} was given twice")
    expect read_file("new.json") is none and read_file("other/scores.csv") is none
  })
}

test "a file that has an option's name isn't taken for a second use of it" with scenarios {
  with_sample(() => {
    write_file("--allow-repeats", "ana,1,ACBBCBDABDBD\n")
    expect run_command("score -o out --allow-repeats -- exam.txt plan.json --allow-repeats")
      == CommandResult { stdout: summary(1, "12.0") }
  })
}
