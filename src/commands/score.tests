// The tests of `score` with no rulings: its reports, the guessing warning and repeats.
import server/scenarios { CommandResult, check_concurrent, read_file, run_command, write_file }
import ../helpers { sample_exam, sample_sheets }
import ../main { guessing_warning, lines_of, summary, with_sample, with_tool }

const plan_without_checksum: Str = embed "../../sample/plan-without-checksum.json"

const rescanned = "candidate,version,answers\nana,1,ACBBCBDABDBD\nben,9,DBCBBAABDCAA\n"
  + "Ana,1,ACBBCBDA----\n\nben,2,DBCBBAABDCAA\nana,2,DBCBBAABDC--\nana,1,ACBBCBDABDBD\n"

test "the sample's wrong code is flagged, and its sheet is still scored by that code"
    with scenarios {
  with_sample(() => {
    expect run_command("score exam.txt plan.json sheets.csv -o out") == CommandResult {
      exit_code: 1,
      stdout: "5 scored, with a mean of 8.6 out of 12\n"
        + "1 of those flagged, as another version gives at least 6 more\n"
        + "2 not scored\n",
    }

    expect lines_of("out/scores.csv") == [
      "candidate,version,score,flagged,answers",
      "ana,1,12,no,ACBBDCDBABDC",
      "ben,2,12,no,ACBBDCDBABDC",
      "chloe,3,9,no,ACBADC-BAB*C",
      "dev,4,9,no,ACBADC-BAB*C",
      "eli,3,1,yes,BDBDBDCACAAD",
    ]

    expect lines_of("out/review.csv") == [
      "line,candidate,version,score,best_version,best_score,reason",
      "6,eli,3,1,2,11,the version code may be wrong",
      "7,fay,,,1,11,not scored: no version has this code",
      "8,gus,,,,,not scored: expected 12 marks but found 4",
    ]

    expect lines_of("out/options.csv").size == 1 + 46 + 12 * 3
    expect read_file("out/repeats.csv") == "line,candidate,first_line\n"
  })
}

test "a sheet that gains one less than --margin isn't flagged, even by a plan with no checksum"
    with scenarios {
  with_sample(() => {
    write_file("old.json", plan_without_checksum)
    write_file("five.csv", sample_sheets.lines()[..6].join("\n"))
    expect run_command("score exam.txt old.json five.csv -o out --margin 11") == CommandResult {
      stdout: "5 scored, with a mean of 8.6 out of 12\n"
        + "0 of those flagged, as another version gives at least 11 more\n"
        + "0 not scored\n",
    }
  })
}

test "a key that's corrected after printing is the one that the sheets are scored by"
    with scenarios {
  with_sample(() => {
    write_file("exam.txt", sample_exam.replace("* Mercury\n- Venus", "- Mercury\n* Venus"))
    expect run_command("score exam.txt plan.json sheets.csv -o out") == CommandResult {
      exit_code: 1,
      stdout: "5 scored, with a mean of 8.0 out of 12\n"
        + "1 of those flagged, as another version gives at least 6 more\n"
        + "2 not scored\n",
    }
  })
}

test "each kind of sheet that needs review gives exit code 1 by itself" with scenarios {
  line = each("eli,3,DBDBBAABDCAA", "fay,,ACBBCBDABDCD", "gus,4,ABCA")
  with_sample(() => {
    scanned = "ana,1,ACBBCBDABDBD\n{line}"
    expect run_command("score exam.txt plan.json - -o out", input: scanned).exit_code == 1
    expect lines_of("out/review.csv").size == 2
  })
}

test "with seven questions, a header in capitals isn't taken for a sheet" with scenarios {
  with_tool(() => {
    write_file("seven.txt", "question: Is it?\n*! Yes\n-! No\n".repeat(7))
    _ = run_command("make seven.txt plan.json -n 1")
    scanned = "CANDIDATE,VERSION,ANSWERS\nana,1,AAAAAAA\n"
    expect run_command("score seven.txt plan.json - -o out", input: scanned).exit_code == 0
    expect lines_of("out/review.csv").size == 1
  })
}

test "a line that two sheets share is listed once, as one that may hold several" with scenarios {
  scanned = "ana,1,ACBBCBDABDBD{each("", "\r")}ben,2,DBCBBAABDCAA\n"
  with_sample(() => {
    scored = run_command("score exam.txt plan.json - -o out", input: scanned)
    expect scored.exit_code == 1 and scored.stdout.ends_with("\n1 not scored\n")
    expect lines_of("out/review.csv")[1..]
      == ["1,ana,,,,,not scored: this line may hold several sheets"]
  })
}

test "two runs into one folder leave all the reports of one of them" with scenarios {
  with_sample(
    () => check_concurrent(
      "score exam.txt plan.json sheets.csv -o out",
      "score exam.txt plan.json one.csv -o out",
    )
  )
}

test "a second plan of the exam gets a warning, and its reports are still written" with scenarios {
  with_sample(() => {
    _ = run_command("make exam.txt second.json --seed 1")
    write_file("five.csv", sample_sheets.lines()[..6].join("\n"))
    expect run_command("score exam.txt second.json five.csv -o out")
      == CommandResult { exit_code: 1, stdout: summary(5, "2.6"), stderr: guessing_warning }
    expect lines_of("out/scores.csv").size == 6
  })
}

test "the sample warns of a mean under 5.0, if five sheets were scored" with scenarios {
  four = "ana,1,ACBBC-------\nben,2,DBCB--------\ncy,1,ACBBCB------\ndi,2,DBCBB-------\n"
  command = "score exam.txt plan.json - -o out"
  with_sample(() => {
    expect run_command(command, input: "{four}ed,1,ACBBC-------\n")
      == CommandResult { stdout: summary(5, "5.0") }
    expect run_command(command, input: "{four}ed,1,ACBB--------\n")
      == CommandResult { exit_code: 1, stdout: summary(5, "4.8"), stderr: guessing_warning }

    // A sheet that isn't scored doesn't make up the five.
    expect run_command(command, input: "{four.replace(",A", ",-")}ed,9,------------\n")
      == CommandResult { exit_code: 1, stdout: summary(4, "4.5", unscored: 1) }
  })
}

test "repeats are listed with their candidate's first scored line, and are still scored"
    with scenarios {
  with_sample(() => {
    write_file("again.csv", rescanned)
    expect run_command("score exam.txt plan.json {each("again.csv", "-")} -o out", input: rescanned)
      == CommandResult { exit_code: 1, stdout: summary(5, "10.8", unscored: 1) + "2 repeated\n" }
    expect read_file("out/repeats.csv") == "line,candidate,first_line\n7,ana,2\n8,ana,2\n"
    expect lines_of("out/scores.csv")[1..].map(row => "{row.cut_text(",no,").0}")
      == ["ana,1,12", "Ana,1,8", "ben,2,12", "ana,2,10", "ana,1,12"]
  })
}

test "a repeat gives exit code 1 by itself" with scenarios {
  with_sample(() => {
    expect run_command("score exam.txt plan.json - -o out", input: "ana,1,ACBBCBDABDBD\n".repeat(2))
      == CommandResult { exit_code: 1, stdout: summary(2, "12.0") + "1 repeated\n" }
    expect lines_of("out/review.csv").size == 1
  })
}

test "--allow-repeats scores repeats with no notice, and leaves no repeats.csv" with scenarios {
  scanned = "ana,1,AC----------\n".repeat(4)
  with_sample(() => {
    _ = run_command("score exam.txt plan.json - -o out", input: scanned)
    write_file("out/.repeats.csv.partial", "left by a crash")
    expect run_command("score exam.txt plan.json - -o out --allow-repeats", input: scanned)
      == CommandResult { stdout: summary(4, "2.0") }
    expect read_file("out/repeats.csv") is none and read_file("out/.repeats.csv.partial") is none
  })
}
