import random
import ./helpers { Sitting, any_sitting }

fn expect_plain_results(sitting: Sitting) {
  marked = Marker.new(sitting.master, sitting.versions).mark(sitting.text, sitting.batch)
  size = sitting.master.questions.size
  var written = List.filled((sitting.batch.size + 1) * size, u8(0))
  marked.write_answers(List<Size>.filled_by(sitting.batch.size, at => at * size), edit written)

  var all_answers = List<List<u8>>()
  for at, sheet in sitting.batch {
    if sheet.version is some(index) {
      answers = marks.unscramble(sitting.versions[index], sitting.marks_on(sheet))
      expect written.chunk(at, size) == answers
      expect marked.scores[at] == u32(marks.score(sitting.master, answers))
      all_answers.push(answers)
    } else {
      expect marked.scores[at] is none
    }
  }

  var counts = List<Int>()
  for at, question in sitting.master.questions {
    outcomes = "ABCDEFGHIJKLMNOPQRSTUVWXYZ"[..question.options.size] + "-*?"
    expected = outcomes.bytes.map(outcome => all_answers.count(answers => answers[at] == outcome))
    expect expected.sum() == all_answers.size
    counts.append(expected)
  }

  expect marked.tally.counts == counts
}

type QuestionCount = Int where 4 <= it <= 50

test "a batch gets the plain version's answers, scores and counts" (
  size: QuestionCount,
  sheet_count: u8,
  seed: u64,
) {
  var rng = random.new(seed)
  expect_plain_results(any_sitting(size, sheet_count, edit rng))
}

test "so does one whose exam ends at the edge of a vector or of a byte's count" {
  var rng = random.new(1)
  expect_plain_results(any_sitting(each(15, 16, 17, 32, 33, 255, 256, 257), 150, edit rng))
}
