import random
import ./helpers { any_sitting }
import ./marks

test default_margin {
  1   => 1
  2   => 2
  4   => 3
  12  => 6
  100 => 15
  101 => 16
}

test "a sheet is suspect from the margin upward" {
  expect is_suspect(4, Fit { version: 1, score: 10 }, 6)
  expect not is_suspect(5, Fit { version: 1, score: 10 }, 6)
  expect not is_suspect(0, Fit { version: 0, score: 0 }, 1)
}

type QuestionCount = Int where 4 <= it <= 50

test "the best fit is the first version under which the plain score is highest" (
  size: QuestionCount,
  sheet_count: u8,
  seed: u64,
) {
  var rng = random.new(seed)
  sitting = any_sitting(size, sheet_count, edit rng)
  ruled = sitting.ruled
  expected = sitting.batch.map(sheet => {
    marked = sitting.marks_on(sheet)
    scores = sitting.versions.map(printed => marks.score(ruled, marks.unscramble(printed, marked)))
    version =
      scores.find_where(score => scores.all(other => other <= score)) else panic("no scores")
    Fit { version, score: scores[version] }
  })

  keys = sitting.versions.map(printed => ruled.key_for(printed))
  uncoded = sitting.batch.map(sheet => Sheet { ..sheet, version: none })
  scores = List<Size>.filled(uncoded.size, 0)
  doubts = Checker.new(keys, 1).doubts<0>(Keys.new(keys), sitting.text, uncoded, scores)
  expect doubts.map(doubt => doubt.best) == expected
}

fn plain_score(key: Key, sheet: [u8]) -> Int {
  var score = 0
  for at, mark in sheet {
    score += Int((key.credited[at] and mark != '-') or key.layers.any(layer => layer[at] == mark))
  }

  score
}

test "no sheet at all is suspect from its version's safe score up" (seed: u64) {
  var rng = random.new(seed)
  size = rng.between(1, 5)
  layer_count = rng.between(1, 2)
  share_credited = [0.0, 0.3][rng.below(2)]
  keys = List.filled_by(rng.between(1, 4), _ => Key {
    size,
    layers: List.filled_by(layer_count, _ => List.filled_by(size, _ => "ABC"[rng.below(3)])),
    credited: List.filled_by(size, _ => rng.chance(share_credited)),
  })

  margin = rng.between(1, size + 1)
  safe = safe_score(keys, 0, margin)
  for number in 0..4.pow(size) {
    sheet = List.filled_by(size, at => "ABC-"[number / 4.pow(at) % 4])
    scores = keys.map(key => plain_score(key, sheet))
    if scores[0] >= safe { expect scores.all(other => other - scores[0] < margin) }
  }
}

test "with too many keys to compare, a score is safe if even full marks wouldn't gain the margin" {
  key = Key { size: 10, layers: ["ABCDABCDAB".bytes.list()], credited: List.filled(10, false) }
  keys = List.filled(most_keys_compared + 1, key)
  expect safe_score(keys, 0, 3) == 8
}

test "keys are alike if they differ in fewer places than the margin" {
  keys = ["AAAA", "BBBB", "ABBB"].map(key => copy key.bytes)
  expect first_alike(keys, 1) is none
  expect first_alike(keys, 2) == (1, 2)
}
