// Looks for sheets that may carry the wrong version code. Marking takes nothing from this module,
// so a suspicion can't change a score.
import ./sheets { Sheet }
import ./shuffle
import ./tile { lanes }

// The version whose key gives a sheet the most marks, or the first of those that tie.
pub data Fit { version: Size, score: u32 }

// How many more marks another version has to give a sheet for its code to be in doubt.
pub type Margin = Int where it >= 1

// Returns 1.5 × √questions, rounded up. Between two keys, a sheet of pure guesses among four
// options differs by about 0.6 × √questions, so each other version flags about one such sheet in a
// hundred.
pub fn default_margin(question_count: Size) -> Margin {
  require question_count >= 1

  var margin: Margin = 1
  while margin < question_count and 4 * margin * margin < 9 * question_count { margin += 1 }
  margin
}

pub fn is_suspect(score: u32, best: Fit, margin: Margin) -> Bool {
  Int(best.score) - Int(score) >= margin
}

// Tries every version's printed key on every sheet, whatever its code.
pub simd fn best_fits(keys: [List<u8>], text: [u8], batch: [Sheet]) -> List<Fit> {
  require keys.size >= 1

  var fits = List<Fit>(), printed = tile.columns_for(keys[0].size)
  for members in batch.chunks(lanes) {
    tile.load(text, tile.starts_of(members.size, k => members[k].marks_at), edit printed)

    var best_scores = [u32(0); lanes], best_versions = [u32(0); lanes]
    for index, key in keys {
      scores = tile.count_matches(printed, key)
      version = u32(index)
      for k in 0..lanes {
        best_versions[k] = if scores[k] > best_scores[k] { version } else { best_versions[k] }
        best_scores[k] = max(best_scores[k], scores[k])
      }
    }

    for k in 0..members.size {
      fits.push(Fit { version: best_versions[k], score: best_scores[k] })
    }
  }

  fits
}

// Returns two versions whose keys differ in too few places for any sheet to gain the margin.
pub fn first_alike(keys: [List<u8>], margin: Margin) -> (Size, Size)? {
  for second in 0..keys.size {
    for first in 0..second {
      if shuffle.key_distance(keys[first], keys[second]) < margin { return (first, second) }
    }
  }

  none
}
