// The tests of `check`, and of what `make` refuses or warns of in the same way.
import random
import server/scenarios { CommandResult, read_file, run_command, write_file }
import ../exam
import ../helpers { any_exam_text, with_any_line_ends }
import ../main { lines_of, lone_return, refused, versions_in, with_tool }

const sums = "title: Sums\nquestion: What is 2 + 2?\n* 4\n- 5\n- 4\n"

const half_hidden = "question: a\n* x\n- y\n# Part B\rquestion: b\r* x\r- y\r"

fn naming_warning(line: Int) -> Text {
  "unscramble: warning: any.txt: line {line}: this option names options by their letters, which "
    + "can change between versions, so add ! to each one that it names\n"
}

// The first two are one text, and all the others differ.
table Wording | written: Str {
  plain       | "Co"
  spaced      | "  Co "
  capitals    | "CO"
  longer      | "Co2"
  continued   | "Co\n| balt"
  otherwise   | "Co\n| pper"
}

data Written { wording: Wording, is_fixed: Bool }
type WrittenOptions = List<Written> where 2 <= it.size <= 4

// Ways that a letter can be in an option's text, where it takes the place of the @.
table Mention | written: Str | is_name: Bool {
  alone       | "@"          | true
  bracketed   | "(@),"       | true
  quoted      | "“@”"        | true
  underscored | "_@_"        | true
  continued   | "and\n|@"    | true
  word_start  | "@nd"        | false
  word_end    | "pH@"        | false
  doubled     | "@@"         | false
  numbered    | "@12"        | false
  measured    | "5@"         | false
  accented    | "@é É@"      | false
  small       | "a b c d"    | false
}

// Returns the text of an option, and the options that it names. Its letters may be past the last.
fn any_mentions(option_count: Size, edit rng: random.Rng) -> (Text, Set<Int>) {
  var words = List<Text>(), named = Set<Int>()
  for _ in 0..rng.between(1, 5) {
    mention = if rng.chance(0.3) { Mention.alone } else { Mention.all[rng.below(Mention.all.size)] }
    option = rng.below(min(option_count + 1, exam.max_options))
    words.push(mention.written.replace("@", "{Char(exam.letter(option))}"))
    if mention.is_name and option < option_count { named.add(option) }
  }

  (words.join(" "), named)
}

test "check describes an exam, or says what's wrong with it" with scenarios {
  with_tool(() => {
    expect run_command("check exam.txt")
      == CommandResult { stdout: "12 questions, 2 passages, 8 fixed options\n" }
    expect run_command("check x") == refused("x: no such file or folder")

    write_file("bad.txt", "\nquestion: Why?\n* Because")
    expect run_command("check bad.txt")
      == refused("bad.txt: line 2: this question needs at least two options")
  })
}

test "check and make refuse two options with the same text, and name the later one" with scenarios {
  with_tool(() => {
    write_file("sums.txt", sums)
    expect run_command(each("check sums.txt", "make sums.txt plan.json -n 1")) == refused(
      "sums.txt: line 5: this option has the same text as an earlier one in its question"
    )
    expect read_file("plan.json") is none
  })
}

test "an exam that repeats an option is still printed and scored, by an earlier release's plan"
    with scenarios {
  with_tool(() => {
    write_file("sums.txt", sums)
    write_file(
      "plan.json",
      `{"exam":"e625b4de84fcea36925a8f846beb03341a52ed13b3a872ec21ea96302409f558","seed":"1",`
        + `"versions":[[{"question":1,"options":"ABC"}]],`
        + `"checksum":"2d84bccd6a4457984aae0b7937f033d45ecaab719251595e954a7cc8a17960f8"}`,
    )

    printed = run_command("paper sums.txt plan.json 1")
    expect printed.exit_code == 0 and printed.stdout.contains("C. 4\n")
    expect run_command("score sums.txt plan.json - -o out", input: "ana,1,A\n") == CommandResult {
      stdout: "1 scored, with a mean of 1.0 out of 1\n"
        + "0 of those flagged, as another version gives at least 1 more\n"
        + "0 not scored\n",
    }
  })
}

test "a mistake in an exam's form is named before a repeated option, and with no warning"
    with scenarios {
  with_tool(() => {
    write_file(
      "any.txt",
      "question: What is 2 + 2?\n* 4\n- 4\n- Both A and B\n\nquestion: What is 3 + 3?\n- 5\n- 7\n",
    )

    expect run_command("check any.txt")
      == refused("any.txt: line 6: this question needs exactly one right option, marked with *")
  })
}

test "an exam is refused just if a question has a text twice, at the first line that repeats one" (
  first: WrittenOptions,
  second: WrittenOptions,
  key: u8,
) with scenarios {
  var source = "", repeat_lines = List<Int>()
  for options in [first, second] {
    source.add("question: Co\n")
    texts = options.map(option => option.wording.written.trim())
    for at, option in options {
      source.add("# A comment\n")
      if texts[..at].has(texts[at]) { repeat_lines.push(source.count("\n") + 1) }
      marker = if at == Int(key) % options.size { "*" } else { "-" }
      source.add("{marker}{if option.is_fixed { "!" } else { "" }} {option.wording.written}\n")
    }
  }

  with_tool(() => {
    write_file("any.txt", source)
    for command in ["check any.txt", "make any.txt plan.json -n 1"] {
      ended = run_command(command)
      if repeat_lines.first() is some(line) {
        expect ended.exit_code == 2 and ended.stderr.contains(": line {line}: this option has the")
      } else {
        expect ended.exit_code == 0
      }
    }
  })
}

test "make warns of \"Both A and B\" if they can move, and makes the same versions" with scenarios {
  with_tool(() => {
    write_file("any.txt", "question: Which is a metal?\n- Iron\n- Tin\n- Wood\n*! Both A and B\n")
    made = run_command("make any.txt plan.json --seed 1")
    expect made.exit_code == 0 and made.stdout == "made 4 versions with seed 1-f402b6ca\n"
    expect made.stderr.starts_with(naming_warning(5))

    printed = run_command("paper any.txt plan.json 2")
    expect printed.stdout.contains("A. Wood\n") and printed.stderr == ""
  })
}

test "check warns of an option that names others, and gives the line where it begins"
    with scenarios {
  with_tool(() => {
    write_file(
      "any.txt",
      "question: Which is a metal?\n-! Iron\n- Wood\n- Tin\n* Both (A)\n| and (C)\n",
    )

    expect run_command("check any.txt") == CommandResult {
      stdout: "1 question, 0 passages, 1 fixed option\n",
      stderr: naming_warning(5),
    }
  })
}

test "an option that names several is warned of just if one can move, or else means the same" (
  seed: u64,
) with scenarios {
  var rng = random.new(seed)
  var source = "", warnings = "", relied_on = List<(Int, Int)>()
  for question in 0..4 {
    source.add("question: A or B?\n")
    is_fixed = List.filled_by([2, 3, 5, 26][rng.below(4)], _ => rng.chance(0.6))
    var earlier = List<Text>()
    for at in 0..is_fixed.size {
      (mentions, named) = any_mentions(is_fixed.size, edit rng)
      text = if earlier.has(mentions) { "{mentions} again {at}" } else { mentions }
      earlier.push(text)
      if rng.chance(0.2) { source.add("# Both A and B\n\n") }
      if named.size >= 2 and named.any(option => not is_fixed[option]) {
        warnings.add(naming_warning(source.count("\n") + 1))
      } else if named.size >= 2 {
        for option in named { relied_on.push((question, option)) }
      }

      source.add("{if at == 0 { "*" } else { "-" }}{if is_fixed[at] { "!" } else { "" }} {text}\n")
    }
  }

  with_tool(() => {
    write_file("any.txt", source)
    checked = run_command("check any.txt")
    expect checked.exit_code == 0 and checked.stderr == warnings

    made = run_command("make any.txt plan.json -n 1 --seed {seed}")
    expect made.exit_code == 0 and made.stderr == warnings

    // The letters in an option that got no warning mean what they do in the master.
    for slot in versions_in("plan.json", source)[0].slots {
      for (question, option) in relied_on {
        if slot.question == question { expect slot.options[option] == option }
      }
    }
  })
}

test "check and make refuse a question that a lone carriage return would hide" with scenarios {
  with_tool(() => {
    write_file("any.txt", half_hidden)
    expect run_command(each("check any.txt", "make any.txt plan.json -n 2"))
      == refused("any.txt: line 4: {lone_return}")
    expect read_file("plan.json") is none
  })
}

test "an exam in which a lone carriage return hid a question is still printed and scored"
    with scenarios {
  with_tool(() => {
    write_file("any.txt", half_hidden)
    write_file(
      "plan.json",
      `{"exam":"b031493ffa91ffa8da362bca806e47c4fb31da1240c8bdca2e39cf03f284f967","seed":"1",`
        + `"versions":[[{"question":1,"options":"AB"}],[{"question":1,"options":"BA"}]],`
        + `"checksum":"52d3e3cd4b819191f1d926ea79416f76541a866a53f4df1d94a357da4ac7103c"}`,
    )

    expect run_command("paper any.txt plan.json 2") == CommandResult {
      stdout: "Version 2. Mark this number on your answer sheet.\n\n1. a\n   A. y\n   B. x\n",
    }

    scored = run_command("score any.txt plan.json - -o out", input: "ana,2,B\n")
    expect scored.exit_code == 0 and lines_of("out/scores.csv")[1..] == ["ana,2,1,no,A"]
  })
}

test "whatever its line ends, an exam is read whole, or refused at the line that joins two" (
  seed: u64,
) with scenarios {
  var rng = random.new(seed)
  source = any_exam_text(rng.between(1, 3), edit rng)
  (text, first_joined) = with_any_line_ends(source.lines(), edit rng)
  with_tool(() => {
    write_file("plain.txt", source)
    write_file("any.txt", text)
    checked = run_command("check any.txt")
    made = run_command("make any.txt any.json -n 1 --seed 1")
    if first_joined is some(line) {
      expect checked == refused("any.txt: line {line}: {lone_return}") and made == checked
    } else {
      expect checked == run_command("check plain.txt")
      expect made == run_command("make plain.txt plain.json -n 1 --seed 1")
      expect read_file("any.json") == read_file("plain.json")
    }
  })
}
