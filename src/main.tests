// These tests run the real main on a simulated machine.
import random
import server/scenarios {
  CommandResult, check_concurrent, read_file, run_command, start_command, write_file,
}
import ./helpers { sample_exam }

pub fn with_tool(scene: fn()) {
  scenarios.run(main, autostart: false, files: [("exam.txt", sample_exam)], scene)
}

pub fn refused(message: Str) -> CommandResult {
  CommandResult { exit_code: 2, stderr: "unscramble: {message}\n" }
}

pub fn lines_of(path: Str) -> List<Text> {
  (read_file(path) else panic("{path} is missing")).lines().map(line => "{line}")
}

pub type QuestionCount = Int where 4 <= it <= 36

pub fn versions_in(plan_name: Str, source: Str) -> List<Version> {
  plan.decode(exam.parse(source), read_file(plan_name) else panic("{plan_name} is missing"))
}

// Runs a scene with the plan of the sample exam that README.md makes, and the sample's sheets.
fn with_sample(scene: fn()) {
  with_tool(() => {
    _ = run_command("make exam.txt plan.json --seed 2027")
    write_file("sheets.csv", sample_sheets)
    write_file("one.csv", "zed,1,------------\n")
    scene()
  })
}

const sample_sheets: Str = embed "../sample/sheets.csv"

test "the sample's wrong code is flagged, and its sheet is still scored by that code"
    with scenarios {
  with_sample(() => {
    expect run_command("score exam.txt plan.json sheets.csv -o out") == CommandResult {
      exit_code: 1,
      stdout: "5 scored, with a mean of 8.6 out of 12\n"
        + "1 of those flagged, as another version gives at least 6 more\n"
        + "2 not scored\n",
    }

    expect lines_of("out/scores.csv") == [
      "candidate,version,score,flagged,answers",
      "ana,1,12,no,ACBBDCDBABDC",
      "ben,2,12,no,ACBBDCDBABDC",
      "chloe,3,9,no,ACBADC-BAB*C",
      "dev,4,9,no,ACBADC-BAB*C",
      "eli,3,1,yes,BDBDBDCACAAD",
    ]

    expect lines_of("out/review.csv") == [
      "line,candidate,version,score,best_version,best_score,reason",
      "6,eli,3,1,2,11,the version code may be wrong",
      "7,fay,,,1,11,not scored: no version has this code",
      "8,gus,,,,,not scored: expected 12 marks but found 4",
    ]

    expect lines_of("out/options.csv").size == 1 + 46 + 12 * 3
    expect read_file("out/repeats.csv") == "line,candidate,first_line\n"
  })
}

test "each kind of sheet that needs review gives exit code 1 by itself" with scenarios {
  line = each("eli,3,DBDBBAABDCAA", "fay,,ACBBCBDABDCD", "gus,4,ABCA")
  with_sample(() => {
    scanned = "ana,1,ACBBCBDABDBD\n{line}"
    expect run_command("score exam.txt plan.json - -o out", input: scanned).exit_code == 1
    expect lines_of("out/review.csv").size == 2
  })
}

test "a plan with an unfair version gives no scores" with scenarios {
  with_sample(() => {
    made = read_file("plan.json") else panic("no plan was saved")
    write_file("bad.json", made.replace(`"question":1,`, `"question":2,`))
    expect run_command("score exam.txt bad.json sheets.csv -o out")
      == refused("bad.json: version 1 is damaged")
  })
}

test "a plan whose first two versions were swapped gives no paper and no scores" with scenarios {
  with_sample(() => {
    made = read_file("plan.json") else panic("no plan was saved")
    (head, some(rest)) = made.cut_text("[[") else panic("a plan lists its versions")
    var versions = rest.split_text("],[").list()
    versions.swap(0, 1)
    write_file("swapped.json", "{head}[[{versions.join("],[")}")

    expected = refused("swapped.json: this plan has been changed since it was made")
    expect run_command("paper exam.txt swapped.json 1") == expected
    expect run_command("score exam.txt swapped.json sheets.csv -o out") == expected
    expect read_file("out/scores.csv") is none
  })
}

const guessing_warning = "unscramble: warning: the scores are close to guessing, so the plan may "
  + "not be the one that was printed\n"

// The summary of sheets of the sample exam, if none is flagged.
fn summary(scored: Int, mean: Str, unscored: Int = 0) -> Text {
  "{scored} scored, with a mean of {mean} out of 12\n"
    + "0 of those flagged, as another version gives at least 6 more\n"
    + "{unscored} not scored\n"
}

test "a second plan of the exam gets a warning, and its reports are still written" with scenarios {
  with_sample(() => {
    _ = run_command("make exam.txt second.json --seed 1")
    write_file("five.csv", sample_sheets.lines()[..6].join("\n"))
    expect run_command("score exam.txt second.json five.csv -o out")
      == CommandResult { exit_code: 1, stdout: summary(5, "2.6"), stderr: guessing_warning }
    expect lines_of("out/scores.csv").size == 6
  })
}

test "the sample warns of a mean under 5.0, if five sheets were scored" with scenarios {
  four = "ana,1,ACBBC-------\nben,2,DBCB--------\ncy,1,ACBBCB------\ndi,2,DBCBB-------\n"
  command = "score exam.txt plan.json - -o out"
  with_sample(() => {
    expect run_command(command, input: "{four}ed,1,ACBBC-------\n")
      == CommandResult { stdout: summary(5, "5.0") }
    expect run_command(command, input: "{four}ed,1,ACBB--------\n")
      == CommandResult { exit_code: 1, stdout: summary(5, "4.8"), stderr: guessing_warning }

    // A sheet that isn't scored doesn't make up the five.
    expect run_command(command, input: "{four.replace(",A", ",-")}ed,9,------------\n")
      == CommandResult { exit_code: 1, stdout: summary(4, "4.5", unscored: 1) }
  })
}

const rescanned = "candidate,version,answers\nana,1,ACBBCBDABDBD\nben,9,DBCBBAABDCAA\n"
  + "Ana,1,ACBBCBDA----\n\nben,2,DBCBBAABDCAA\nana,2,DBCBBAABDC--\nana,1,ACBBCBDABDBD\n"

test "repeats are listed with their candidate's first scored line, and are still scored"
    with scenarios {
  with_sample(() => {
    write_file("again.csv", rescanned)
    expect run_command("score exam.txt plan.json {each("again.csv", "-")} -o out", input: rescanned)
      == CommandResult { exit_code: 1, stdout: summary(5, "10.8", unscored: 1) + "2 repeated\n" }
    expect read_file("out/repeats.csv") == "line,candidate,first_line\n7,ana,2\n8,ana,2\n"
    expect lines_of("out/scores.csv")[1..].map(row => "{row.cut_text(",no,").0}")
      == ["ana,1,12", "Ana,1,8", "ben,2,12", "ana,2,10", "ana,1,12"]
  })
}

test "a repeat gives exit code 1 by itself" with scenarios {
  with_sample(() => {
    expect run_command("score exam.txt plan.json - -o out", input: "ana,1,ACBBCBDABDBD\n".repeat(2))
      == CommandResult { exit_code: 1, stdout: summary(2, "12.0") + "1 repeated\n" }
    expect lines_of("out/review.csv").size == 1
  })
}

test "--allow-repeats scores repeats with no notice, and leaves no repeats.csv" with scenarios {
  scanned = "ana,1,AC----------\n".repeat(4)
  with_sample(() => {
    _ = run_command("score exam.txt plan.json - -o out", input: scanned)
    write_file("out/.repeats.csv.partial", "left by a crash")
    expect run_command("score exam.txt plan.json - -o out --allow-repeats", input: scanned)
      == CommandResult { stdout: summary(4, "2.0") }
    expect read_file("out/repeats.csv") is none and read_file("out/.repeats.csv.partial") is none
  })
}

test "score changes nothing if an input is missing, or is one of the reports" with scenarios {
  with_sample(() => {
    expect run_command("score exam.txt plan.json one.csv -o out").exit_code == 0
    before = lines_of("out/scores.csv")
    expect run_command("score exam.txt plan.json x -o out") == refused("x: no such file or folder")
    expect run_command("score exam.txt plan.json out/scores.csv -o out")
      == refused("the report scores.csv would replace an input, so choose another folder")
    expect lines_of("out/scores.csv") == before
  })
}

test "two runs into one folder leave all the reports of one of them" with scenarios {
  with_sample(
    () => check_concurrent(
      "score exam.txt plan.json sheets.csv -o out",
      "score exam.txt plan.json one.csv -o out",
    )
  )
}

test "with seven questions, a header in capitals isn't taken for a sheet" with scenarios {
  with_tool(() => {
    write_file("seven.txt", "question: Is it?\n*! Yes\n-! No\n".repeat(7))
    _ = run_command("make seven.txt plan.json -n 1")
    scanned = "CANDIDATE,VERSION,ANSWERS\nana,1,AAAAAAA\n"
    expect run_command("score seven.txt plan.json - -o out", input: scanned).exit_code == 0
    expect lines_of("out/review.csv").size == 1
  })
}

test "a line that two sheets share is listed once, as one that may hold several" with scenarios {
  scanned = "ana,1,ACBBCBDABDBD{each("", "\r")}ben,2,DBCBBAABDCAA\n"
  with_sample(() => {
    scored = run_command("score exam.txt plan.json - -o out", input: scanned)
    expect scored.exit_code == 1 and scored.stdout.ends_with("\n1 not scored\n")
    expect lines_of("out/review.csv")[1..]
      == ["1,ana,,,,,not scored: this line may hold several sheets"]
  })
}

// Scores sheets.csv into out/, by these rulings.
fn score_with(ruled: Str, options: Str = "") -> CommandResult {
  write_file("rulings.csv", ruled)
  run_command("score exam.txt plan.json sheets.csv -o out --rulings rulings.csv {options}".trim())
}

test "scores, flags, the best version and the margin go by the ruled key" with scenarios {
  with_sample(() => {
    expect score_with("\u{feff}withdraw,7\r\naccept,4,A\r\naccept,4,D\r\nversion,4,chloe,3\r\n")
      == CommandResult {
        exit_code: 1,
        stdout: "5 scored, with a mean of 8.8 out of 11\n"
          + "1 of those flagged, as another version gives at least 5 more\n"
          + "2 not scored\n"
          + "4 rulings applied, 0 sheets void\n",
      }

    expect lines_of("out/scores.csv")[3] == "chloe,3,10,no,ACBADC-BAB*C"
    expect lines_of("out/review.csv")[1] == "6,eli,3,2,2,10,the version code may be wrong"
    rows = lines_of("out/options.csv")
    expect rows.filter(row => row.starts_with("4,"))[..5]
      == ["4,A,yes,2,40.0", "4,B,yes,2,40.0", "4,C,no,0,0.0", "4,D,yes,1,20.0", "4,blank,no,0,0.0"]
    expect rows.filter(row => row.contains(",withdrawn,")).map(row => "{row.cut_last(',').0}") == [
      "7,A,withdrawn,0",
      "7,B,withdrawn,0",
      "7,C,withdrawn,1",
      "7,D,withdrawn,2",
      "7,blank,withdrawn,2",
      "7,double,withdrawn,0",
      "7,stray,withdrawn,0",
    ]

    expect score_with("withdraw,7", "--margin 12").stdout.contains("\n0 of those flagged")
  })
}

test "an accepted option raises the guessing score" with scenarios {
  with_sample(() => {
    write_file(
      "sheets.csv",
      "ana,1,A--BCB----B-\nben,2,-----AAB-C-A\ncy,3,CBBD----C---\ndi,4,B-C-CCB-----\n"
        + "ed,1,A--BCB----B-\n",
    )

    expect score_with("accept,12,A\n") == CommandResult {
      exit_code: 1,
      stdout: summary(5, "5.0") + "1 ruling applied, 0 sheets void\n",
      stderr: guessing_warning,
    }
  })
}

test "a withdrawn question lowers it" with scenarios {
  with_sample(() => {
    write_file(
      "sheets.csv",
      "ana,1,A-BBCB----B-\nben,2,----BAAB-C-A\ncy,3,CBBD----C--B\ndi,4,B-CB-CB-----\n"
        + "ed,1,A-BB-B----B-\n",
    )

    expect score_with("withdraw,8\n") == CommandResult {
      stdout: "5 scored, with a mean of 4.6 out of 11\n"
        + "0 of those flagged, as another version gives at least 5 more\n"
        + "0 not scored\n"
        + "1 ruling applied, 0 sheets void\n",
    }
  })
}

test "rulings that are missing, wrong or in a report's place give no reports" with scenarios {
  command = "score exam.txt plan.json sheets.csv -o . --rulings"
  with_sample(() => {
    expect run_command("{command} x") == refused("x: no such file or folder")
    expect score_with("\nwithdraw,13")
      == refused("rulings.csv: line 2: the exam has no such question")

    write_file("review.csv", "withdraw,7")
    expect run_command("{command} review.csv")
      == refused("the report review.csv would replace an input, so choose another folder")
    expect read_file("scores.csv") is none and read_file("out/scores.csv") is none
  })
}

const settling = "# Checked against the papers\nvoid,8,gus\nversion,6,eli,2\n\nversion,7,fay,1\n"

test "rulings on its doubtful sheets settle the sample, and are recorded" with scenarios {
  with_sample(() => {
    expect score_with(settling)
      == CommandResult { stdout: summary(6, "10.7") + "3 rulings applied, 1 sheet void\n" }
    expect read_file("out/ruled.csv")
      == "line,candidate,scanned_version,version,score\n6,eli,3,2,11\n7,fay,,1,11\n8,gus,,void,\n"
    expect lines_of("out/scores.csv")[5..]
      == ["eli,2,11,no,ACBBDCDBABDA", "fay,1,11,no,BCBBDCDBABDC"]
    expect lines_of("out/review.csv").size == 1
  })
}

test "ruling a sheet's own code clears its flag, from a pipe and with repeats allowed"
    with scenarios {
  with_sample(() => {
    write_file("rulings.csv", "version,6,eli,3")
    command = "score exam.txt plan.json - --out out --rulings rulings.csv --allow-repeats"
    expect run_command(command, input: sample_sheets) == CommandResult {
      exit_code: 1,
      stdout: summary(5, "8.6", unscored: 2) + "1 ruling applied, 0 sheets void\n",
    }

    expect lines_of("out/ruled.csv")[1..] == ["6,eli,3,3,1"]
  })
}

test "repeats are sought among the sheets that are scored after the rulings" with scenarios {
  with_sample(() => {
    write_file(
      "sheets.csv",
      "ana,1,A--BCBD---B-\nben,2,DBCBBAABDCAA\nana,1,ACBBCBDABDBD\nben,,DBDBBAABDCAA\ncy,1,ACBB\n"
        + "cy,3,CBBBACCDCBBB\n",
    )

    expect score_with("void,1,ana\nversion,4,ben,2\nvoid,5,cy\n") == CommandResult {
      exit_code: 1,
      stdout: summary(4, "11.5") + "1 repeated\n3 rulings applied, 2 sheets void\n",
    }

    expect lines_of("out/repeats.csv")[1..] == ["4,ben,2"]
  })
}

// The sample has a header and seven sheets, and the test adds an empty line.
table Misfit | rulings: Str                   | message: Str {
  other      | "withdraw,7\n\nvoid,5,chloe\n" | "line 3: that line of the sheets is another candidate's"
  damaged    | "accept,4,A\nvoid,2,ana\n# gus sat version 4\n#\nversion,8,gus,4\n" | "line 5: that line of the sheets is damaged, so it can only be voided"
  nameless   | "void,8,"                      | "line 1: that line of the sheets is another candidate's"
  capital    | "void,2,Ana"                   | "line 1: that line of the sheets is another candidate's"
  header     | "void,1,candidate"             | "line 1: that line of the sheets is empty or a header"
  empty      | "void,9,"                      | "line 1: that line of the sheets is empty or a header"
  past_end   | "void,2,ana\nvoid,10,"         | "line 2: the sheets have no such line"
  several    | "void,99,zed\nvoid,2,zed"      | "line 1: the sheets have no such line"
}

test "a ruling that doesn't fit the sheets is refused, and the earlier reports stay"
    with scenarios {
  misfit = each(Misfit.all)
  names = ["scores.csv", "options.csv", "review.csv", "repeats.csv", "ruled.csv"]
  with_sample(() => {
    _ = score_with(settling)
    before = names.map(name => lines_of("out/{name}"))
    write_file("sheets.csv", "{sample_sheets}\n")
    expect score_with(misfit.rulings) == refused("rulings.csv: {misfit.message}")
    expect names.map(name => lines_of("out/{name}")) == before
    expect names.all(name => read_file("out/.{name}.partial") is none)
  })
}

test "a run leaves a ruled.csv just if it has --rulings, even with none in the file"
    with scenarios {
  with_sample(() => {
    expect score_with("").stdout.ends_with("\n0 rulings applied, 0 sheets void\n")
    expect lines_of("out/ruled.csv").size == 1

    write_file("out/.ruled.csv.partial", "left by a crash")
    expect run_command("score exam.txt plan.json one.csv -o out").exit_code == 0
    expect read_file("out/ruled.csv") is none and read_file("out/.ruled.csv.partial") is none
  })
}

test "the summary's counts of rulings have no commas, like its other numbers" with scenarios {
  with_sample(() => {
    write_file("sheets.csv", "a,\n".repeat(1000))
    expect score_with(List.filled_by(1000, at => "void,{at + 1},a\n").join("")).stdout
      .ends_with("\n1000 rulings applied, 1000 sheets void\n")
  })
}

const four_sheets = "candidate,version,answers\nana,1,ACBBCBDABDBD\nben,2,DBCBBAAADCAA\n"
  + "cy,3,CBCDACBDCBBB\ndi,4,BDBBCCDCABAA\n"

const one_ruling = "1 ruling applied, 0 sheets void\n"

test "a credit gives every option the mark, and leaves full marks as they are" with scenarios {
  with_sample(() => {
    write_file("sheets.csv", four_sheets)
    expect score_with("credit,4\n") == CommandResult { stdout: summary(4, "11.3") + one_ruling }
  })
}

test "a stray letter earns a credited question's mark" with scenarios {
  with_sample(() => {
    write_file("sheets.csv", "ana,1,ACDBCBDABDBD\nben,2,DBCBZAABDCAA\ncy,3,CBBEACCDCBBB\n")
    expect score_with("credit,8\n") == CommandResult { stdout: summary(3, "11.7") + one_ruling }
  })
}

test "a blank or a double mark doesn't, and the reports show each answer as it was given"
    with scenarios {
  with_sample(() => {
    scanned = ["A", "B", "C", "-", "*"].map(mark => "c{mark},1,AC{mark}BCBDABDBD\n")
    write_file("sheets.csv", scanned.join(""))
    expect score_with("credit,8\n") == CommandResult { stdout: summary(5, "11.6") + one_ruling }
    expect lines_of("out/scores.csv")[1..] == [
      "cA,1,12,no,ACBBDCDAABDC",
      "cB,1,12,no,ACBBDCDBABDC",
      "cC,1,12,no,ACBBDCD?ABDC",
      "c-,1,11,no,ACBBDCD-ABDC",
      "c*,1,11,no,ACBBDCD*ABDC",
    ]

    expect lines_of("out/options.csv").filter(row => row.starts_with("8,")) == [
      "8,A,credited,1,20.0",
      "8,B,credited,1,20.0",
      "8,blank,no,1,20.0",
      "8,double,no,1,20.0",
      "8,stray,credited,1,20.0",
    ]
  })
}

test "credits go with other rulings, and count towards the margin" with scenarios {
  scanned = "{four_sheets}eli,3,DBCBBAAACCAA\nfay,1,ACBBCBDABDBDgus,1,ACBBCBDABDBD\n"
    + "gus,1,ACBBCBDABDDD\n"
  with_sample(() => {
    write_file(
      "rulings.csv",
      "withdraw,7\ncredit,4\naccept,12,A\ncredit,1\nversion,6,eli,2\nvoid,7,fay\n",
    )

    command = "score exam.txt plan.json - --out out --rulings rulings.csv --allow-repeats"
    expect run_command(command, input: scanned) == CommandResult {
      stdout: "6 scored, with a mean of 11.0 out of 11\n"
        + "0 of those flagged, as another version gives at least 5 more\n"
        + "0 not scored\n"
        + "6 rulings applied, 1 sheet void\n",
    }
  })
}

test "flags and best versions go by a credit" with scenarios {
  with_sample(() => {
    write_file("sheets.csv", "ana,1,CBADAAABACDA\nben,3,DBCBBAABDCAA\n")
    expect score_with("credit,4\n") == CommandResult {
      exit_code: 1,
      stdout: "2 scored, with a mean of 1.5 out of 12\n"
        + "1 of those flagged, as another version gives at least 6 more\n"
        + "0 not scored\n"
        + one_ruling,
    }

    expect lines_of("out/review.csv")[1..] == ["2,ben,3,2,2,12,the version code may be wrong"]
  })
}

test "a credit raises the guessing score" with scenarios {
  with_sample(() => {
    write_file(
      "sheets.csv",
      "ana,1,ABABBBCDDABA\nben,2,ADDAAACBCCBA\ncy,3,CBBDCABACDAA\ndi,4,BCCADCBDCCCA\n"
        + "ed,1,ABABCBCDDABA\n",
    )

    expect score_with("credit,12\n") == CommandResult {
      exit_code: 1,
      stdout: summary(5, "5.4") + one_ruling,
      stderr: guessing_warning,
    }
  })
}

table BadCredit | rulings: Str                                    | message: Str {
  missing       | "credit,12\n\ncredit,13\n"                      | "line 3: the exam has no such question"
  accepted      | "accept,4,A\ncredit,4\n"                        | "line 2: that question already has a ruling"
  withdrawn     | "# Paper 1\ncredit,4\nwithdraw,7\nwithdraw,4\n" | "line 4: that question already has a ruling"
  misspelled    | "credit 4"                                      | "line 1: expected a ruling such as withdraw,7 or credit,7 or accept,4,A or version,6,eli,2 or void,8,gus"
}

test "a bad credit is refused, and the earlier reports stay" with scenarios {
  bad = each(BadCredit.all)
  with_sample(() => {
    write_file("sheets.csv", four_sheets)
    _ = score_with("")
    before = lines_of("out/scores.csv")
    expect score_with(bad.rulings) == refused("rulings.csv: {bad.message}")
    expect lines_of("out/scores.csv") == before
  })
}

// Each option of each command, with two ways to give it.
table Twice | command: Str                                 | name: Str         | first: Str        | second: Str {
  versions  | "make exam.txt new.json"                     | "--versions"      | "-n2"             | "--versions 3"
  seed      | "make exam.txt new.json"                     | "--seed"          | "--seed 1"        | "--seed=2"
  out       | "score exam.txt plan.json sheets.csv"        | "--out"           | "-o out"          | "--out=other"
  margin    | "score exam.txt plan.json sheets.csv -o out" | "--margin"        | "--margin 3"      | "--margin=4"
  rulings   | "score exam.txt plan.json sheets.csv -o out" | "--rulings"       | "--rulings a.csv" | "--rulings=b.csv"
  repeats   | "score exam.txt plan.json sheets.csv -o out" | "--allow-repeats" | "--allow-repeats" | "--allow-repeats"
}

test "an option that's given twice is refused by its name, however it's spelled" with scenarios {
  twice = each(Twice.all)
  given = "{each(twice.first, twice.second)} {each(twice.first, twice.second)}"
  with_sample(() => {
    write_file("a.csv", "withdraw,2\n")
    write_file("b.csv", settling)
    write_file("out/scores.csv", "earlier")
    ended = run_command("{twice.command} {given}")
    expect ended.exit_code == 2 and ended.stdout == ""
    expect ended.stderr.contains("{twice.name} was given twice")
    expect read_file("out/scores.csv") == "earlier"
    expect read_file("new.json") is none and read_file("other/scores.csv") is none
  })
}

test "a file that has an option's name isn't taken for a second use of it" with scenarios {
  with_sample(() => {
    write_file("--allow-repeats", "ana,1,ACBBCBDABDBD\n")
    expect run_command("score -o out --allow-repeats -- exam.txt plan.json --allow-repeats")
      == CommandResult { stdout: summary(1, "12.0") }
  })
}

pub const lone_return =
  "this line has text after a carriage return, so end each line with a newline"

test "rulings that a lone carriage return would hide in a comment are refused" with scenarios {
  with_sample(() => {
    write_file("sheets.csv", four_sheets)
    _ = score_with("")
    before = lines_of("out/scores.csv")
    expect score_with("accept,4,A\n# Board\rwithdraw,2\rcredit,1\r")
      == refused("rulings.csv: line 2: {lone_return}")
    expect lines_of("out/scores.csv") == before
  })
}

// Joins lines as an editor might show them, with some comments and empty lines, and any line ends.
// Also returns the first line, as newlines count them, that has more after a carriage return.
pub fn with_any_line_ends(lines: [Str], edit rng: random.Rng) -> (Text, Int?) {
  var shown = List<Str>()
  for line in lines {
    while rng.chance(0.4) { shown.push(["# Agreed", "#", ""][rng.below(3)]) }
    shown.push(line)
  }

  var text = "", first_joined: Int? = none
  share_lone = [0.0, 0.1, 0.9][rng.below(3)]
  for line in shown {
    if text.ends_with("\r") and not line.is_empty() and first_joined is none {
      first_joined = text.count("\n") + 1
    }

    // Rulings allow only one return before a newline, except in a comment.
    most_returns = if line.starts_with("#") { 3 } else if text.ends_with("\r") { 0 } else { 1 }
    is_lone = most_returns > 0 and rng.chance(share_lone)
    text.add(line)
    text.add(if is_lone { "\r" } else { "\r".repeat(rng.between(0, most_returns)) + "\n" })
  }

  (text, first_joined)
}

test "whatever their line ends, rulings are all applied, or refused at the line that joins two" (
  seed: u64,
) with scenarios {
  var rng = random.new(seed)
  var given: List<Str> = ["withdraw,2", "credit,1", "accept,4,A", "version,6,eli,2", "void,8,gus"]
  rng.shuffle(edit given)
  given.truncate(rng.between(1, given.size))
  (text, first_joined) = with_any_line_ends(given, edit rng)
  with_sample(() => {
    ended = score_with(text)
    if first_joined is some(line) {
      expect ended == refused("rulings.csv: line {line}: {lone_return}")
    } else {
      scores = lines_of("out/scores.csv")
      expect ended == score_with(given.join("\n")) and scores == lines_of("out/scores.csv")
    }
  })
}

const sheets_changed = "sheets.csv: the sheets changed during this run, so score them again"
const ana_and_ben = "ana,1,ACBBCBDABDBD\nben,2,DBCBBAABDCAA\n"

test "sheets that are saved again while a run waits for its folder are refused" with scenarios {
  with_sample(() => {
    write_file("sheets.csv", ana_and_ben)
    first = start_command("score exam.txt plan.json - -o out")
    scenarios.wait(1s)
    second = start_command("score exam.txt plan.json sheets.csv -o out")
    scenarios.wait(1s)
    write_file("sheets.csv", "abe,1,ACBBCBDABDBD\n{ana_and_ben}")
    first.type_text("zed,1,------------\n")
    first.close_input()

    expect second.wait_for_exit(5s) == 2
    expect second.stdout() == "" and second.stderr() == refused(sheets_changed).stderr
    expect lines_of("out/scores.csv")[1..] == ["zed,1,0,no,------------"]
  })
}

const no_sheets = "there are no sheets to score"

test "input with no sheets is refused, and the earlier reports stay" with scenarios {
  with_sample(() => {
    _ = run_command("score exam.txt plan.json sheets.csv -o out")
    before = lines_of("out/scores.csv")
    scanned = each("", "candidate,version,answers\r\n\r\n")
    expect run_command("score exam.txt plan.json - -o out", input: scanned)
      == refused("standard input: {no_sheets}")
    expect lines_of("out/scores.csv") == before
  })
}

test "input whose only sheet is void isn't refused" with scenarios {
  with_sample(() => {
    write_file("sheets.csv", "candidate,version,answers\ngus,4,ABCA\n")
    expect score_with("# Board\r\r\nwithdraw,2\r\nvoid,2,gus\r") == CommandResult {
      stdout: "0 scored\n"
        + "0 of those flagged, as another version gives at least 5 more\n"
        + "0 not scored\n"
        + "2 rulings applied, 1 sheet void\n",
    }
  })
}

table ScannedLine | written: Str                        | is_skipped: Bool {
  empty           | ""                                  | true
  returned        | "\r"                                | true
  marked          | "\u{feff}"                          | true
  header          | "candidate,version,answers"         | true
  other_header    | "\u{feff}Candidate,VERSION,answers" | true
  space           | " "                                 | false
  damaged         | "ana,1,ACBB"                        | false
  uncoded         | "ana,,ACBBCBDABDBD"                 | false
  sheet           | "ana,1,ACBBCBDABDBD"                | false
}

type FewLines = List<ScannedLine> where it.size <= 3

table SomeRulings | written: Str {
  no_rulings      | ""
  on_question     | "withdraw,2"
  on_first_line   | "void,1,ana"
  on_two_lines    | "void,1,ana\nvoid,2,ana"
  on_another      | "void,1,ben"
  with_version    | "version,1,ana,2"
}

test "reports are only replaced by those of some sheet, and just input with none is told so" (
  lines: FewLines,
  ruled: SomeRulings?,
  is_piped: Bool,
) with scenarios {
  scanned = lines.map(line => line.written).join("\n")
  names = ["scores.csv", "options.csv", "review.csv", "repeats.csv", "ruled.csv"]
  with_sample(() => {
    _ = score_with(settling)
    before = names.map(name => read_file("out/{name}"))
    write_file("sheets.csv", scanned)
    write_file("rulings.csv", ruled?.written else "")
    ended = run_command(
      "score exam.txt plan.json {if is_piped { "-" } else { "sheets.csv" }} -o out"
        + if ruled is none { "" } else { " --rulings rulings.csv" },
      input: scanned,
    )

    expect ended.stderr.contains(no_sheets) == lines.all(line => line.is_skipped)
    if ended.exit_code == 2 {
      expect ended.stdout == "" and names.map(name => read_file("out/{name}")) == before
    } else {
      expect ["scores.csv", "review.csv", "ruled.csv"].any(
        name => (read_file("out/{name}") else "").count("\n") > 1
      )
    }
  })
}
