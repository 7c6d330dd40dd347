// These tests run the real main on a simulated machine.
import server/scenarios { CommandResult, run_command, write_file }

const sample_exam: Str = embed "../sample/exam.txt"

fn with_tool(scene: fn()) {
  scenarios.run(main, autostart: false, files: [("exam.txt", sample_exam)], scene)
}

fn refused(message: Str) -> CommandResult {
  CommandResult { exit_code: 2, stderr: "unscramble: {message}\n" }
}

test "check describes an exam, or says what's wrong with it" with scenarios {
  with_tool(() => {
    expect run_command("check exam.txt")
      == CommandResult { stdout: "12 questions, 2 passages, 8 fixed options\n" }
    expect run_command("check x") == refused("x: no such file or folder")

    write_file("bad.txt", "\nquestion: Why?\n* Because")
    expect run_command("check bad.txt")
      == refused("bad.txt: line 2: this question needs at least two options")
  })
}
