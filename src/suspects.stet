// Looks for sheets that may carry the wrong version code. Marking takes nothing from this module,
// so a suspicion can't change a score.
import ./sheets { Sheet }
import ./shuffle
import ./tile { Column, lanes }

// The version whose key gives a sheet the most marks, or the first of those that tie.
pub data Fit { version: Size, score: u32 }

// How many more marks another version has to give a sheet for its code to be in doubt.
pub type Margin = Int where it >= 1

// Returns 1.5 × √questions, rounded up. Between two keys, a sheet of pure guesses among four
// options differs by about 0.6 × √questions, so each other version flags about one such sheet in a
// hundred.
pub fn default_margin(question_count: Size) -> Margin {
  require question_count >= 1

  var margin: Margin = 1
  while margin < question_count and 4 * margin * margin < 9 * question_count { margin += 1 }
  margin
}

pub fn is_suspect(score: u32, best: Fit, margin: Margin) -> Bool {
  Int(best.score) - Int(score) >= margin
}

// Returns the lowest score from which no sheet with this version's code can be suspect.
//
// Another key can only match a sheet's right answers where the two keys agree. So it gives at most
// `agreeing + questions - score` marks, and gains at most `agreeing + questions - 2 * score`.
fn safe_score(keys: [List<u8>], version: Size, margin: Margin) -> Int {
  questions = keys[version].size
  var agreeing = 0
  for other, key in keys {
    if other != version {
      agreeing = max(agreeing, questions - shuffle.key_distance(keys[version], key))
    }
  }

  (agreeing + questions - margin).floor_div(2) + 1
}

// `keys` has each version's printed key, and `safe_scores` has its `safe_score`.
pub type Checker { pub readonly margin: Margin, keys: List<List<u8>>, safe_scores: List<Int> }

pub fn Checker.new(take keys: List<List<u8>>, margin: Margin) -> Checker {
  safe_scores = List.filled_by(keys.size, version => safe_score(keys, version, margin))
  Checker { margin, keys, safe_scores }
}

// A sheet, by its place in the batch, whose code is suspect or isn't any version's.
pub data Doubt { sheet: Size, best: Fit }

// Returns the sheets that have no score, or one that's low enough for another version to gain on.
fn Checker.worth_checking(self, batch: [Sheet], scores: [u32?]) -> List<Size> {
  require scores.size == batch.size

  var chosen = List<Size>.filled(batch.size, 0), count: Size = 0
  for at, sheet in batch {
    // Whether a score is safe can't be predicted, so this counts and doesn't branch.
    chosen[count] = at
    count += if sheet.version is some(index) and scores[at] is some(score) {
      Int(score < @safe_scores[index])
    } else {
      1
    }
  }

  chosen.truncate(count)
  chosen
}

// Returns the doubts about a batch, in its order. `scores` has what each sheet's own code gave it.
pub fn Checker.doubts(self, text: [u8], batch: [Sheet], scores: [u32?]) -> List<Doubt> {
  var doubts = List<Doubt>(), printed = tile.columns_for(@keys[0].size)
  for members in @worth_checking(batch, scores).chunks(lanes) {
    tile.load(text, tile.starts_of(members.size, k => batch[members[k]].marks_at), edit printed)
    (versions, best_scores) = best_fits(@keys, printed)
    for k, sheet in members {
      best = Fit { version: versions[k], score: best_scores[k] }
      if scores[sheet] is some(score) and not is_suspect(score, best, @margin) { continue }
      doubts.push(Doubt { sheet, best })
    }
  }

  doubts
}

// Tries every version's printed key on a tile, and returns each lane's best version and its score.
simd fn best_fits(keys: [List<u8>], printed: [Column]) -> ([u32; lanes], [u32; lanes]) {
  var best_scores = [u32(0); lanes], best_versions = [u32(0); lanes]
  for index, key in keys {
    scores = tile.count_matches(printed, key)
    version = u32(index)
    for k in 0..lanes {
      best_versions[k] = if scores[k] > best_scores[k] { version } else { best_versions[k] }
      best_scores[k] = max(best_scores[k], scores[k])
    }
  }

  (best_versions, best_scores)
}

// Returns two versions whose keys differ in too few places for any sheet to gain the margin.
pub fn first_alike(keys: [List<u8>], margin: Margin) -> (Size, Size)? {
  for second in 0..keys.size {
    for first in 0..second {
      if shuffle.key_distance(keys[first], keys[second]) < margin { return (first, second) }
    }
  }

  none
}
