// Looks for sheets that may carry the wrong version code. Marking takes nothing from this module,
// so a suspicion can't change a score.
import cpu/simd512
import ./keys { Fit, Keys }
import ./row
import ./sheets { Sheet }
import ./shuffle

// How many more marks another version has to give a sheet for its code to be in doubt.
pub type Margin = Int where it >= 1

// Returns 1.5 × √questions, rounded up. Between two keys, a sheet of pure guesses among four
// options differs by about 0.6 × √questions, so each other version flags about one such sheet in a
// hundred.
pub fn default_margin(question_count: Size) -> Margin {
  require question_count >= 1

  var margin: Margin = 1
  while margin < question_count and 4 * margin * margin < 9 * question_count { margin += 1 }
  margin
}

pub fn is_suspect(score: Size, best: Fit, margin: Margin) -> Bool { best.score - score >= margin }

// Comparing every pair of keys takes a few milliseconds with this many, and too long with far more.
const most_keys_compared = 500

// Returns a score from which no sheet with this version's code can be suspect.
//
// Another key can only match a sheet's right answers where the two keys agree. So it gives at most
// `agreeing + questions - score` marks, and gains at most `agreeing + questions - 2 * score`.
fn safe_score(keys: [List<u8>], version: Size, margin: Margin) -> Int {
  questions = keys[version].size
  if keys.size > most_keys_compared { return questions - margin + 1 }

  var agreeing = 0
  for other, key in keys {
    if other != version {
      agreeing = max(agreeing, questions - shuffle.key_distance(keys[version], key))
    }
  }

  (agreeing + questions - margin).floor_div(2) + 1
}

// `safe_scores` has each version's `safe_score`.
pub type Checker { pub readonly margin: Margin, safe_scores: List<Int> }

pub fn Checker.new(keys: [List<u8>], margin: Margin) -> Checker {
  safe_scores = List.filled_by(keys.size, version => safe_score(keys, version, margin))
  Checker { margin, safe_scores }
}

// A sheet, by its place in the batch, whose code is suspect or isn't any version's.
pub data Doubt { sheet: Size, best: Fit }

// Returns the doubts about a batch, in its order. `scores` has what each sheet's own code gave it.
pub simd fn Checker.doubts<known>(
  self,
  all_keys: Keys,
  text: [u8],
  batch: [Sheet],
  scores: [Size],
) -> List<Doubt> {
  require scores.size == batch.size
  proved require row.suits(known, all_keys.question_count)

  simd512.enable()

  // Whether a score is safe can't be predicted, so the others are listed first, with no branch.
  var unsafe = List<Size>.filled(batch.size, 0), count: Size = 0
  for at, sheet in batch {
    unsafe[count] = at
    count += if sheet.version is some(index) { Int(scores[at] < @safe_scores[index]) } else { 1 }
  }

  var doubts = List<Doubt>()
  for at in unsafe[..count] {
    best = all_keys.best_fit<known>(text[batch[at].marks_at..])
    if batch[at].version is none or is_suspect(scores[at], best, @margin) {
      doubts.push(Doubt { sheet: at, best })
    }
  }

  doubts
}

// Returns two versions whose keys differ in too few places for any sheet to gain the margin.
pub fn first_alike(keys: [List<u8>], margin: Margin) -> (Size, Size)? {
  for second in 0..keys.size {
    for first in 0..second {
      if shuffle.key_distance(keys[first], keys[second]) < margin { return (first, second) }
    }
  }

  none
}
