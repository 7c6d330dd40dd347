// The tests of the runs that `score` refuses, for their plan, their sheets or their rulings.
import server/scenarios { read_file, run_command, start_command, write_file }
import ../helpers { sample_sheets }
import ../main {
  expect_reports_to_stay, lines_of, lone_return, refused, reports_and_drafts, save_earlier_reports,
  score_with, with_sample,
}

const sheets_changed = "sheets.csv: the sheets changed during this run, so score them again"
const no_sheets = "there are no sheets to score"

const ana_and_ben = "ana,1,ACBBCBDABDBD\nben,2,DBCBBAABDCAA\n"

test "a plan with an unfair version gives no scores" with scenarios {
  with_sample(() => {
    made = read_file("plan.json") else panic("no plan was saved")
    write_file("bad.json", made.replace(`"question":1,`, `"question":2,`))
    expect run_command("score exam.txt bad.json sheets.csv -o out")
      == refused("bad.json: version 1 is damaged")
  })
}

test "a plan whose first two versions were swapped gives no paper and no scores" with scenarios {
  with_sample(() => {
    made = read_file("plan.json") else panic("no plan was saved")
    (head, some(rest)) = made.cut_text("[[") else panic("a plan lists its versions")
    var versions = rest.split_text("],[").list()
    versions.swap(0, 1)
    write_file("swapped.json", "{head}[[{versions.join("],[")}")

    expected = refused("swapped.json: this plan has been changed since it was made")
    expect run_command("paper exam.txt swapped.json 1") == expected
    expect run_command("score exam.txt swapped.json sheets.csv -o out") == expected
    expect read_file("out/scores.csv") is none
  })
}

test "score changes nothing if an input is missing, or is one of the reports" with scenarios {
  expect_reports_to_stay(() => {
    expect run_command("score exam.txt plan.json x -o out") == refused("x: no such file or folder")
    expect run_command("score exam.txt plan.json out/scores.csv -o out")
      == refused("the report scores.csv would replace an input, so choose another folder")
  })
}

test "sheets that are saved again while a run waits for its folder are refused" with scenarios {
  with_sample(() => {
    write_file("sheets.csv", ana_and_ben)
    first = start_command("score exam.txt plan.json - -o out")
    scenarios.wait(1s)
    second = start_command("score exam.txt plan.json sheets.csv -o out")
    scenarios.wait(1s)
    write_file("sheets.csv", "abe,1,ACBBCBDABDBD\n{ana_and_ben}")
    first.type_text("zed,1,------------\n")
    first.close_input()

    expect second.wait_for_exit(5s) == 2
    expect second.stdout() == "" and second.stderr() == refused(sheets_changed).stderr
    expect lines_of("out/scores.csv")[1..] == ["zed,1,0,no,------------"]
  })
}

test "input with no sheets is refused, and the earlier reports stay" with scenarios {
  expect_reports_to_stay(() => {
    scanned = each("", "candidate,version,answers\r\n\r\n")
    expect run_command("score exam.txt plan.json - -o out", input: scanned)
      == refused("standard input: {no_sheets}")
  })
}

test "input with no sheets is refused for that, and not for the rulings that it doesn't fit"
    with scenarios {
  expect_reports_to_stay(() => {
    write_file("rulings.csv", "void,1,candidate\nvoid,3,ana\n")
    command = "score exam.txt plan.json - -o out --rulings rulings.csv"
    expect run_command(command, input: "candidate,version,answers\n\n")
      == refused("standard input: {no_sheets}")
  })
}

table ScannedLine | written: Str                        | is_skipped: Bool {
  empty           | ""                                  | true
  returned        | "\r"                                | true
  marked          | "\u{feff}"                          | true
  header          | "candidate,version,answers"         | true
  other_header    | "\u{feff}Candidate,VERSION,answers" | true
  space           | " "                                 | false
  damaged         | "ana,1,ACBB"                        | false
  uncoded         | "ana,,ACBBCBDABDBD"                 | false
  sheet           | "ana,1,ACBBCBDABDBD"                | false
}

type FewLines = List<ScannedLine> where it.size <= 3

table SomeRulings | written: Str {
  no_rulings      | ""
  on_question     | "withdraw,2"
  on_first_line   | "void,1,ana"
  on_two_lines    | "void,1,ana\nvoid,2,ana"
  on_another      | "void,1,ben"
  with_version    | "version,1,ana,2"
}

test "reports are only replaced by those of some sheet, and just input with none is told so" (
  lines: FewLines,
  ruled: SomeRulings?,
  is_piped: Bool,
) with scenarios {
  scanned = lines.map(line => line.written).join("\n")
  with_sample(() => {
    before = save_earlier_reports()
    write_file("sheets.csv", scanned)
    write_file("rulings.csv", ruled?.written else "")
    ended = run_command(
      "score exam.txt plan.json {if is_piped { "-" } else { "sheets.csv" }} -o out"
        + if ruled is none { "" } else { " --rulings rulings.csv" },
      input: scanned,
    )

    expect ended.stderr.contains(no_sheets) == lines.all(line => line.is_skipped)
    if ended.exit_code == 2 {
      expect ended.stdout == "" and reports_and_drafts() == before
    } else {
      expect ["scores.csv", "review.csv", "ruled.csv"].any(
        name => (read_file("out/{name}") else "").count("\n") > 1
      )
    }
  })
}

test "rulings that are missing, wrong or in a report's place give no reports" with scenarios {
  command = "score exam.txt plan.json sheets.csv -o . --rulings"
  with_sample(() => {
    expect run_command("{command} x") == refused("x: no such file or folder")
    expect score_with("\nwithdraw,13")
      == refused("rulings.csv: line 2: the exam has no such question")

    write_file("review.csv", "withdraw,7")
    expect run_command("{command} review.csv")
      == refused("the report review.csv would replace an input, so choose another folder")
    expect read_file("scores.csv") is none and read_file("out/scores.csv") is none
  })
}

// The sample has a header and seven sheets, and the test adds an empty line.
table BadRuling | rulings: Str                                    | message: Str {
  other         | "withdraw,7\n\nvoid,5,chloe\n"                  | "line 3: that line of the sheets is another candidate's"
  damaged       | "accept,4,A\nvoid,2,ana\n# gus sat version 4\n#\nversion,8,gus,4\n" | "line 5: that line of the sheets is damaged, so it can only be voided"
  nameless      | "void,8,"                                       | "line 1: that line of the sheets is another candidate's"
  capital       | "void,2,Ana"                                    | "line 1: that line of the sheets is another candidate's"
  same_length   | "version,6,eli,2\nvoid,8,gas\n"                 | "line 2: that line of the sheets is another candidate's"
  header        | "void,1,candidate"                              | "line 1: that line of the sheets is empty or a header"
  empty         | "void,9,"                                       | "line 1: that line of the sheets is empty or a header"
  past_end      | "void,2,ana\nvoid,10,"                          | "line 2: the sheets have no such line"
  several       | "void,99,zed\nvoid,2,zed"                       | "line 1: the sheets have no such line"
  missing       | "credit,12\n\ncredit,13\n"                      | "line 3: the exam has no such question"
  accepted      | "accept,4,A\ncredit,4\n"                        | "line 2: that question already has a ruling"
  withdrawn     | "# Paper 1\ncredit,4\nwithdraw,7\nwithdraw,4\n" | "line 4: that question already has a ruling"
  misspelled    | "credit 4"                                      | "line 1: expected a ruling such as withdraw,7 or credit,7 or accept,4,A or version,6,eli,2 or void,8,gus"
  in_comment    | "accept,4,A\n# Board\rwithdraw,2\rcredit,1\r"   | "line 2: {lone_return}"
}

test "a bad ruling is refused by its line, and the earlier reports stay" with scenarios {
  bad = each(BadRuling.all)
  expect_reports_to_stay(() => {
    write_file("sheets.csv", "{sample_sheets}\n")
    expect score_with(bad.rulings) == refused("rulings.csv: {bad.message}")
  })
}
