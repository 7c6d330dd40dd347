// These tests run the real main on a simulated machine.
import server/scenarios { CommandResult, check_concurrent, read_file, run_command, write_file }
import ./helpers { sample_exam }

fn with_tool(scene: fn()) {
  scenarios.run(main, autostart: false, files: [("exam.txt", sample_exam)], scene)
}

fn refused(message: Str) -> CommandResult {
  CommandResult { exit_code: 2, stderr: "unscramble: {message}\n" }
}

test "check describes an exam, or says what's wrong with it" with scenarios {
  with_tool(() => {
    expect run_command("check exam.txt")
      == CommandResult { stdout: "12 questions, 2 passages, 8 fixed options\n" }
    expect run_command("check x") == refused("x: no such file or folder")

    write_file("bad.txt", "\nquestion: Why?\n* Because")
    expect run_command("check bad.txt")
      == refused("bad.txt: line 2: this question needs at least two options")
  })
}

test "make saves a plan, and never replaces one" with scenarios {
  with_tool(() => {
    expect run_command("make exam.txt plan.json -n 3 --seed 1")
      == CommandResult { stdout: "made 3 versions with seed 1\n" }
    saved = read_file("plan.json") else panic("no plan was saved")
    expect plan.decode(exam.parse(sample_exam), saved).size == 3

    expect run_command("make exam.txt plan.json")
      == refused("plan.json already exists, and a plan is never replaced")
    expect read_file("plan.json") == saved
  })
}

test "make refuses a number of versions that's impossible" with scenarios {
  with_tool(() => {
    write_file("tiny.txt", "question: Is it?\n* Yes\n- No")
    expect run_command("make tiny.txt plan.json")
      == refused("tiny.txt has only 2 orders, so ask for fewer versions")
    expect run_command("make exam.txt plan.json -n 0").exit_code == 2
    expect read_file("plan.json") is none
  })
}

test "of two runs that make one plan at once, only one succeeds" with scenarios {
  with_tool(
    () => check_concurrent("make exam.txt p -n 2 --seed 1", "make exam.txt p -n 2 --seed 2")
  )
}

test "paper prints a version of the exam that the plan was made from" with scenarios {
  with_tool(() => {
    _ = run_command("make exam.txt plan.json --seed 1")
    expect run_command("paper exam.txt plan.json 4").stdout.contains("\nVersion 4. ")
    expect run_command("paper exam.txt plan.json 5") == refused("plan.json: the last version is 4")
    expect run_command("paper exam.txt exam.txt 1").stderr.contains("this isn't a plan")

    write_file("edited.txt", sample_exam.replace("- Venus\n- Earth", "- Earth\n- Venus"))
    expect run_command("paper edited.txt plan.json 1") == refused(
      "plan.json: this plan is for another exam, or more than the key has been edited since"
    )
  })
}

test "make warns of versions that a wrong code couldn't be seen between" with scenarios {
  with_tool(() => {
    write_file("fixed.txt", "question: One\n*! Yes\n- No\nquestion: Two\n*! Yes\n- No")
    made = run_command("make fixed.txt plan.json -n 2")
    expect made.exit_code == 0 and made.stderr.contains("the keys of versions 1 and 2 are so alike")
  })
}
