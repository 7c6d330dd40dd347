import ./version { Slot }

// The master key is AC. Version 1 is the master copy, and version 2's key is AB.
fn small_reporter(margin: Margin, finds_repeats: Bool = true) -> Reporter {
  master = exam.parse("question: One\n* a\n- b\nquestion: Two\n- c\n- d\n* e")
  versions = [
    Version {
      slots: [Slot { question: 0, options: [0, 1] }, Slot { question: 1, options: [0, 1, 2] }],
    },
    Version {
      slots: [Slot { question: 1, options: [2, 0, 1] }, Slot { question: 0, options: [1, 0] }],
    },
  ]

  Reporter.new(master, versions, Rulings.without_file(master), margin, finds_repeats)
}

fn Reporter.report_on_lines(self, lines: [u8]) -> Part {
  var part = @empty_part("old rows".bytes.list(), counted: none)
  @report_on(concat([lines, "A".repeat(padding)]), edit part)
  part
}

const scanned = "ann,1,AC\nbo,02,AB\ncy,1,AB\ndi,1,A\ned,7,AB\nflo,2,*-\ngus,2,CC\n\"hal\",1,AC\n"

test "a flagged sheet keeps its code and that code's score" {
  expect small_reporter(1).report_on_lines(scanned.bytes).score_rows().utf8_lossy() == """
    ann,1,2,no,AC
    bo,02,2,no,AC
    cy,1,1,yes,AB
    flo,2,0,no,-*
    gus,2,0,yes,?B

    """
}

test "review has each flagged or unscored sheet, in order, with its line" {
  expect small_reporter(1).report_on_lines(scanned.bytes).review_rows(100).utf8_lossy() == """
    103,cy,1,1,2,2,the version code may be wrong
    104,di,,,,,not scored: expected 2 marks but found 1
    105,ed,7,,2,2,not scored: no version has this code
    107,gus,2,0,1,1,the version code may be wrong
    108,,,,,,not scored: expected three fields with no quotes or control characters

    """
}

test "a piece's part doesn't depend on how its lines are cut into runs" {
  reporter = small_reporter(1)
  var part = reporter.empty_part([], counted: none)
  for line in scanned.lines() {
    reporter.report_on("{line}\n{"A".repeat(padding)}", edit part)
  }

  whole = reporter.report_on_lines(scanned)
  expect part.score_rows() == whole.score_rows() and part.totals == whole.totals
  expect part.review_rows(0) == whole.review_rows(0)
}

test "no candidate is kept unless repeats are looked for" {
  var register = repeats.Register.new()
  register.add(small_reporter(1, finds_repeats: false).report_on_lines(scanned.repeat(2)).roll, 0)
  expect register.repeats().is_empty()
}

test "options and totals count the scored sheets of every piece" {
  reporter = small_reporter(2)
  var totals = reporter.empty_totals()
  totals.add(reporter.report_on_lines(scanned.bytes).totals)
  totals.add(reporter.report_on_lines("ivy,1,BA".bytes).totals)
  expect totals.lines == 9
  expect reporter.options_csv(totals) == """
    question,option,right,sheets,percent
    1,A,yes,3,50.0
    1,B,no,1,16.7
    1,blank,no,1,16.7
    1,double,no,0,0.0
    1,stray,no,1,16.7
    2,A,no,1,16.7
    2,B,no,2,33.3
    2,C,yes,2,33.3
    2,blank,no,0,0.0
    2,double,no,1,16.7
    2,stray,no,0,0.0

    """

  expect reporter.summary(totals) == """
    6 scored, with a mean of 0.8 out of 2
    0 of those flagged, as another version gives at least 2 more
    3 not scored
    """
}

test "no sheets give no percentages and no mean" {
  reporter = small_reporter(1)
  totals = reporter.report_on_lines([]).totals
  expect reporter.options_csv(totals).contains("\n1,A,yes,0,\n")
  expect reporter.summary(totals).starts_with("0 scored\n")
}

// Each of these has a sheet's two commas, and most have something else wrong.
table Joined   | text: Str {
  sheet        | "ann,1,AC"
  header       | "candidate,version,answers"
  no_candidate | ",1,AC"
  quoted       | `"ann",1,AC`
  no_code      | "ann,,AC"
  bad_mark     | "ann,1,a"
  no_marks     | "ann,1,"
  empty        | ",,"
}

test "sheets that share a line never hide behind the first, whatever else is wrong with them" (
  first: Joined,
  second: Joined,
  others: List<Joined>,
) {
  line = ([first, second].list() + others).map(joined => joined.text).join(each("", "\r", " "))
  part = small_reporter(1).report_on_lines("{line}\n")
  expect part.totals.scored == 0 and part.totals.unscored == 1
  expect part.review_rows(0).ends_with(",not scored: this line may hold several sheets\n")
}
