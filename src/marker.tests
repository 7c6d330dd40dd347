import random
import ./helpers { Sitting, any_sitting }
import ./keys { Keys }

fn expect_plain_results(sitting: Sitting) {
  marker = Marker.new(sitting.master, sitting.versions)
  all_keys = Keys.new(sitting.versions.map(printed => sitting.ruled.key_for(printed)))
  scores = all_keys.scores<0>(sitting.text, sitting.batch)
  size = sitting.master.questions.size

  var counters = marker.empty_counters(), all_answers = List<List<u8>>()
  for at, sheet in sitting.batch {
    if sheet.version is some(index) {
      var written = List.filled(size + lanes, u8(0))
      marker.unscramble<0>(index, sitting.text[sheet.marks_at..], edit written, edit counters)
      answers = marks.unscramble(sitting.versions[index], sitting.marks_on(sheet))
      expect written[..size] == answers
      expect scores[at] == marks.score(sitting.ruled, answers)
      all_answers.push(answers)
    } else {
      expect scores[at] == 0
    }
  }

  var tally = marker.empty_tally()
  tally.drain(edit counters)
  expect counters == marker.empty_counters()
  for at, question in sitting.master.questions {
    possible = "ABCDEFGHIJKLMNOPQRSTUVWXYZ"[..question.options.size] + "-*?"
    expected = possible.bytes.map(answer => all_answers.count(answers => answers[at] == answer))
    expect expected.sum() == all_answers.size
    expect marker.counts_of(tally, at, question.options.size, all_answers.size) == expected
  }
}

type QuestionCount = Int where 4 <= it <= 50

test "a batch gets the plain version's answers, scores and counts" (
  size: QuestionCount,
  sheet_count: u8,
  seed: u64,
) {
  var rng = random.new(seed)
  expect_plain_results(any_sitting(size, sheet_count, edit rng))
}

test "a batch gets the plain version's results at the edge of a vector or of a byte's count" {
  var rng = random.new(1)
  expect_plain_results(
    any_sitting(each(15, 16, 17, 32, 33, 63, 64, 65, 128, 129, 255, 256, 257), 150, edit rng)
  )
}

test "every mark is translated as the plain version has it" (seed: u64) {
  var rng = random.new(seed)
  var options = List<exam.Letter>.filled_by(rng.between(2, 26), i => i)
  rng.shuffle(edit options)
  slot = Slot { question: 0, options }
  master = exam.parse("question: One\n* a\n" + "- b\n".repeat(options.size - 1))
  marker = Marker.new(master, [Version { slots: [slot] }])

  var written = [u8(0); lanes], counters = marker.empty_counters()
  for mark in "ABCDEFGHIJKLMNOPQRSTUVWXYZ-*".bytes {
    marker.unscramble<0>(0, [mark; lanes], edit written, edit counters)
    expect written[0] == marks.to_master(slot, mark)
  }
}
