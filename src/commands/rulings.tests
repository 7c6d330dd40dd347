// The tests of what `score --rulings` does with rulings that it accepts.
import random
import server/scenarios { CommandResult, read_file, run_command, write_file }
import ../helpers { sample_sheets, with_any_line_ends }
import ../main {
  guessing_warning, lines_of, lone_return, refused, score_with, settling, summary, with_sample,
}

const four_sheets = "candidate,version,answers\nana,1,ACBBCBDABDBD\nben,2,DBCBBAAADCAA\n"
  + "cy,3,CBCDACBDCBBB\ndi,4,BDBBCCDCABAA\n"

const one_ruling = "1 ruling applied, 0 sheets void\n"

test "scores, flags, the best version and the margin go by the ruled key" with scenarios {
  with_sample(() => {
    expect score_with("\u{feff}withdraw,7\r\naccept,4,A\r\naccept,4,D\r\nversion,4,chloe,3\r\n")
      == CommandResult {
        exit_code: 1,
        stdout: "5 scored, with a mean of 8.8 out of 11\n"
          + "1 of those flagged, as another version gives at least 5 more\n"
          + "2 not scored\n"
          + "4 rulings applied, 0 sheets void\n",
      }

    expect lines_of("out/scores.csv")[3] == "chloe,3,10,no,ACBADC-BAB*C"
    expect lines_of("out/review.csv")[1] == "6,eli,3,2,2,10,the version code may be wrong"
    rows = lines_of("out/options.csv")
    expect rows.filter(row => row.starts_with("4,"))[..5]
      == ["4,A,yes,2,40.0", "4,B,yes,2,40.0", "4,C,no,0,0.0", "4,D,yes,1,20.0", "4,blank,no,0,0.0"]
    expect rows.filter(row => row.contains(",withdrawn,")).map(row => "{row.cut_last(',').0}") == [
      "7,A,withdrawn,0",
      "7,B,withdrawn,0",
      "7,C,withdrawn,1",
      "7,D,withdrawn,2",
      "7,blank,withdrawn,2",
      "7,double,withdrawn,0",
      "7,stray,withdrawn,0",
    ]

    expect score_with("withdraw,7", "--margin 12").stdout.contains("\n0 of those flagged")
  })
}

test "an accepted option raises the guessing score" with scenarios {
  with_sample(() => {
    write_file(
      "sheets.csv",
      "ana,1,A--BCB----B-\nben,2,-----AAB-C-A\ncy,3,CBBD----C---\ndi,4,B-C-CCB-----\n"
        + "ed,1,A--BCB----B-\n",
    )

    expect score_with("accept,12,A\n") == CommandResult {
      exit_code: 1,
      stdout: summary(5, "5.0") + "1 ruling applied, 0 sheets void\n",
      stderr: guessing_warning,
    }
  })
}

test "a withdrawn question lowers the guessing score" with scenarios {
  with_sample(() => {
    write_file(
      "sheets.csv",
      "ana,1,A-BBCB----B-\nben,2,----BAAB-C-A\ncy,3,CBBD----C--B\ndi,4,B-CB-CB-----\n"
        + "ed,1,A-BB-B----B-\n",
    )

    expect score_with("withdraw,8\n") == CommandResult {
      stdout: "5 scored, with a mean of 4.6 out of 11\n"
        + "0 of those flagged, as another version gives at least 5 more\n"
        + "0 not scored\n"
        + "1 ruling applied, 0 sheets void\n",
    }
  })
}

test "a credit gives every option the mark, and leaves full marks as they are" with scenarios {
  with_sample(() => {
    write_file("sheets.csv", four_sheets)
    expect score_with("credit,4\n") == CommandResult { stdout: summary(4, "11.3") + one_ruling }
  })
}

test "a stray letter earns a credited question's mark" with scenarios {
  with_sample(() => {
    write_file("sheets.csv", "ana,1,ACDBCBDABDBD\nben,2,DBCBZAABDCAA\ncy,3,CBBEACCDCBBB\n")
    expect score_with("credit,8\n") == CommandResult { stdout: summary(3, "11.7") + one_ruling }
  })
}

test "a blank or a double mark earns no credit, and the reports show each answer as it was given"
    with scenarios {
  with_sample(() => {
    scanned = ["A", "B", "C", "-", "*"].map(mark => "c{mark},1,AC{mark}BCBDABDBD\n")
    write_file("sheets.csv", scanned.join(""))
    expect score_with("credit,8\n") == CommandResult { stdout: summary(5, "11.6") + one_ruling }
    expect lines_of("out/scores.csv")[1..] == [
      "cA,1,12,no,ACBBDCDAABDC",
      "cB,1,12,no,ACBBDCDBABDC",
      "cC,1,12,no,ACBBDCD?ABDC",
      "c-,1,11,no,ACBBDCD-ABDC",
      "c*,1,11,no,ACBBDCD*ABDC",
    ]

    expect lines_of("out/options.csv").filter(row => row.starts_with("8,")) == [
      "8,A,credited,1,20.0",
      "8,B,credited,1,20.0",
      "8,blank,no,1,20.0",
      "8,double,no,1,20.0",
      "8,stray,credited,1,20.0",
    ]
  })
}

test "credits go with other rulings, and count towards the margin" with scenarios {
  scanned = "{four_sheets}eli,3,DBCBBAAACCAA\nfay,1,ACBBCBDABDBDgus,1,ACBBCBDABDBD\n"
    + "gus,1,ACBBCBDABDDD\n"
  with_sample(() => {
    write_file(
      "rulings.csv",
      "withdraw,7\ncredit,4\naccept,12,A\ncredit,1\nversion,6,eli,2\nvoid,7,fay\n",
    )

    command = "score exam.txt plan.json - --out out --rulings rulings.csv --allow-repeats"
    expect run_command(command, input: scanned) == CommandResult {
      stdout: "6 scored, with a mean of 11.0 out of 11\n"
        + "0 of those flagged, as another version gives at least 5 more\n"
        + "0 not scored\n"
        + "6 rulings applied, 1 sheet void\n",
    }
  })
}

test "flags and best versions go by a credit" with scenarios {
  with_sample(() => {
    write_file("sheets.csv", "ana,1,CBADAAABACDA\nben,3,DBCBBAABDCAA\n")
    expect score_with("credit,4\n") == CommandResult {
      exit_code: 1,
      stdout: "2 scored, with a mean of 1.5 out of 12\n"
        + "1 of those flagged, as another version gives at least 6 more\n"
        + "0 not scored\n"
        + one_ruling,
    }

    expect lines_of("out/review.csv")[1..] == ["2,ben,3,2,2,12,the version code may be wrong"]
  })
}

test "a credit raises the guessing score" with scenarios {
  with_sample(() => {
    write_file(
      "sheets.csv",
      "ana,1,ABABBBCDDABA\nben,2,ADDAAACBCCBA\ncy,3,CBBDCABACDAA\ndi,4,BCCADCBDCCCA\n"
        + "ed,1,ABABCBCDDABA\n",
    )

    expect score_with("credit,12\n") == CommandResult {
      exit_code: 1,
      stdout: summary(5, "5.4") + one_ruling,
      stderr: guessing_warning,
    }
  })
}

test "rulings settle the sample's doubtful sheets, and are recorded" with scenarios {
  with_sample(() => {
    expect score_with(settling)
      == CommandResult { stdout: summary(6, "10.7") + "3 rulings applied, 1 sheet void\n" }
    expect read_file("out/ruled.csv")
      == "line,candidate,scanned_version,version,score\n6,eli,3,2,11\n7,fay,,1,11\n8,gus,,void,\n"
    expect lines_of("out/scores.csv")[5..]
      == ["eli,2,11,no,ACBBDCDBABDA", "fay,1,11,no,BCBBDCDBABDC"]
    expect lines_of("out/review.csv").size == 1
  })
}

test "ruling a sheet's own code clears its flag, from a pipe and with repeats allowed"
    with scenarios {
  with_sample(() => {
    write_file("rulings.csv", "version,6,eli,3")
    command = "score exam.txt plan.json - --out out --rulings rulings.csv --allow-repeats"
    expect run_command(command, input: sample_sheets) == CommandResult {
      exit_code: 1,
      stdout: summary(5, "8.6", unscored: 2) + "1 ruling applied, 0 sheets void\n",
    }

    expect lines_of("out/ruled.csv")[1..] == ["6,eli,3,3,1"]
  })
}

test "repeats are sought among the sheets that are scored after the rulings" with scenarios {
  with_sample(() => {
    write_file(
      "sheets.csv",
      "ana,1,A--BCBD---B-\nben,2,DBCBBAABDCAA\nana,1,ACBBCBDABDBD\nben,,DBDBBAABDCAA\ncy,1,ACBB\n"
        + "cy,3,CBBBACCDCBBB\n",
    )

    expect score_with("void,1,ana\nversion,4,ben,2\nvoid,5,cy\n") == CommandResult {
      exit_code: 1,
      stdout: summary(4, "11.5") + "1 repeated\n3 rulings applied, 2 sheets void\n",
    }

    expect lines_of("out/repeats.csv")[1..] == ["4,ben,2"]
  })
}

test "input whose only sheet is void isn't refused" with scenarios {
  with_sample(() => {
    write_file("sheets.csv", "candidate,version,answers\ngus,4,ABCA\n")
    expect score_with("# Board\r\r\nwithdraw,2\r\nvoid,2,gus\r") == CommandResult {
      stdout: "0 scored\n"
        + "0 of those flagged, as another version gives at least 5 more\n"
        + "0 not scored\n"
        + "2 rulings applied, 1 sheet void\n",
    }
  })
}

test "a run leaves a ruled.csv just if it has --rulings, even with none in the file"
    with scenarios {
  with_sample(() => {
    expect score_with("").stdout.ends_with("\n0 rulings applied, 0 sheets void\n")
    expect lines_of("out/ruled.csv").size == 1

    write_file("out/.ruled.csv.partial", "left by a crash")
    expect run_command("score exam.txt plan.json one.csv -o out").exit_code == 0
    expect read_file("out/ruled.csv") is none and read_file("out/.ruled.csv.partial") is none
  })
}

test "the summary's counts of rulings have no commas, like its other numbers" with scenarios {
  with_sample(() => {
    write_file("sheets.csv", "a,\n".repeat(1000))
    expect score_with(List.filled_by(1000, at => "void,{at + 1},a\n").join("")).stdout
      .ends_with("\n1000 rulings applied, 1000 sheets void\n")
  })
}

test "whatever their line ends, rulings are all applied, or refused at the line that joins two" (
  seed: u64,
) with scenarios {
  var rng = random.new(seed)
  var given: List<Str> = ["withdraw,2", "credit,1", "accept,4,A", "version,6,eli,2", "void,8,gus"]
  rng.shuffle(edit given)
  given.truncate(rng.between(1, given.size))
  (text, first_joined) = with_any_line_ends(given, edit rng)
  with_sample(() => {
    ended = score_with(text)
    if first_joined is some(line) {
      expect ended == refused("rulings.csv: line {line}: {lone_return}")
    } else {
      scores = lines_of("out/scores.csv")
      expect ended == score_with(given.join("\n")) and scores == lines_of("out/scores.csv")
    }
  })
}
