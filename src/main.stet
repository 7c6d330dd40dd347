// The command line, and all that touches files. The other modules only compute.
import cli
import io
import system
import ./exam { Exam }

// Makes shuffled versions of an exam, and scores their answer sheets in the master order.
type Command =
  | check(exam: cli.File)  // look for mistakes in an exam

Command is cli.Cli

// A reason to stop, in words for the user.
type Refusal { message: Text }

fn read_exam(file: cli.File) -> Exam {
  source = io.read_text(file.path())
  exam.parse(source) catch mistake { fail Refusal { message: "{file.text()}: {mistake}" } }
}

fn check(exam_file: cli.File) -> u8 {
  master = read_exam(exam_file)
  questions = master.questions.size.with_noun("question", "questions")
  passages = master.passages.size.with_noun("passage", "passages")
  fixed = master.questions.sum(question => question.options.count(option => option.is_fixed))
  Console.print("{questions}, {passages}, {fixed.with_noun("fixed option", "fixed options")}")
  0
}

fn run(command: Command) -> u8 {
  match command {
    :check(exam_file) => check(exam_file)
  }
}

fn main() -> u8 {
  command = cli.read<Command>("unscramble") catch e { return cli.report(e) }
  run(command) catch e {
    message = match e {
      Refusal(refusal) => refusal.message
      io.Error(error) => "{error.unquoted()}"
    }

    io.report(2, "unscramble: {system.unquoted_line(message)}")
  }
}
