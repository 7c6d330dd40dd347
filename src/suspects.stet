// Looks for sheets that may carry the wrong version code. Marking takes nothing from this module,
// so a suspicion can't change a score.
import cpu/simd512
import ./keys { Fit, Keys }
import ./marks { is_match, matches }
import ./row
import ./scheme { Key }
import ./sheets { Sheet }
import ./shuffle

// How many more marks another version has to give a sheet for its code to be in doubt.
pub type Margin = Int where it >= 1

// Returns 1.5 × √questions, rounded up. Between two keys, a sheet of pure guesses among four
// options differs by about 0.6 × √questions, so each other version flags about one such sheet in a
// hundred.
pub fn default_margin(question_count: Size) -> Margin {
  require question_count >= 1

  var margin: Margin = 1
  while margin < question_count and 4 * margin * margin < 9 * question_count { margin += 1 }
  margin
}

pub fn is_suspect(score: Size, best: Fit, margin: Margin) -> Bool { best.score - score >= margin }

// Comparing every pair of keys takes a few milliseconds with this many, and too long with far more.
const most_keys_compared = 500

// Whether some mark in this place may be right by both keys.
spec fn agree(own: Key, other: Key, at: Int) -> Bool {
  own.credited.get(at) == true
    or other.credited.get(at) == true
    or any layer in own.layers { layer.get(at) is some(mark) and other.has(at, mark) }
}

spec fn agreements(own: Key, other: Key) -> Int {
  range_list(0, own.size).count(at => agree(own, other, at))
}

// Sets `agreeing` in each place where the key has this layer's letter.
inline fn add_agreements(layer: [u8], key: Key, edit agreeing: [Bool]) {
  require layer.size == key.size, agreeing.size == key.size

  claim every at, agrees in agreeing {
    agrees == ((old agreeing)[at] or any theirs in key.layers { theirs[at] == layer[at] })
  }

  for theirs in key.layers {
    for at, letter in layer { agreeing[at] = agreeing[at] or letter == theirs[at] }
  }
}

simd fn count_agreements(own: Key, other: Key) -> Int {
  require own.size == other.size

  claim result == agreements(own, other)

  var agreeing = List.filled(own.size, false)
  for at, edit agrees in agreeing { agrees = own.credited[at] or other.credited[at] }
  for i, mine in own.layers {
    invariant agreeing.size == own.size and every at, agrees in agreeing {
      agrees
        == (own.credited[at]
          or other.credited[at]
          or any done in 0..i { other.has(at, own.layers[done][at]) })
    }

    add_agreements(mine, other, edit agreeing)
  }

  agreeing.count(agrees => agrees)
}

// Another key can only match a sheet's right answers where the two keys agree. So it gives at most
// `agreeing + questions - score` marks, and never more than full marks.
spec fn most_gain(own: Key, other: Key, score: Int) -> Int {
  min(agreements(own, other) + own.size - score, own.size) - score
}

proof fn gain_is_limited(own: Key, other: Key, sheet: [u8]) {
  require own.size == other.size

  claim matches(other, sheet) - matches(own, sheet) <= most_gain(own, other, matches(own, sheet))

  // Where the keys differ, a mark matches at most one of them.
  prove every n in 0..=own.size {
    range_list(0, n).count(at => is_match(other, sheet, at))
        + range_list(0, n).count(at => is_match(own, sheet, at))
      <= n + range_list(0, n).count(at => agree(own, other, at))
  }
}

spec fn is_safe(score: Int, keys: [Key], version: Int, margin: Margin) -> Bool {
  0 <= version < keys.size and every other, key in keys {
    other == version or most_gain(keys[version], key, score) < margin
  }
}

// Returns a score from which no sheet with this version's code can be suspect.
fn safe_score(keys: [Key], version: Size, margin: Margin) -> Int {
  claim is_safe(result, keys, version, margin)

  questions = keys[version].size
  if keys.size > most_keys_compared { return questions - margin + 1 }

  var agreeing = 0
  for other, key in keys {
    if other != version {
      agreeing = max(agreeing, count_agreements(keys[version], key))
    }
  }

  (agreeing + questions - margin).floor_div(2) + 1
}

// `safe_scores` has each version's `safe_score`.
pub type Checker {
  pub readonly margin: Margin,
  pub readonly printed: ProofOnly<List<Key>>,
  safe_scores: List<Int>,
}
  claim every version, score in @safe_scores { is_safe(score, @printed, version, @margin) }

pub fn Checker.new(keys: [Key], margin: Margin) -> Checker {
  claim result.printed == keys and result.margin == margin

  safe_scores = List.filled_by(keys.size, version => safe_score(keys, version, margin))
  Checker { margin, printed: proof_only(keys), safe_scores }
}

// A sheet, by its place in the batch, whose code is suspect or isn't any version's.
pub data Doubt { sheet: Size, best: Fit }

// Whether the sheet's code isn't any version's, or another key gives it the margin more than its
// own. A ruling on its version settles any doubt.
pub spec fn is_in_doubt(sheet: Sheet, text: [u8], keys: [Key], margin: Margin) -> Bool {
  index = sheet.version else return true
  marked = text[min(sheet.marks_at, text.size)..]
  not sheet.is_ruled and index < keys.size and any key in keys {
    matches(key, marked) - matches(keys[index], marked) >= margin
  }
}

proof fn safe_sheet_is_not_in_doubt(
  sheet: Sheet,
  text: [u8],
  keys: [Key],
  margin: Margin,
  index: Size,
  safe: Int,
) {
  require sheet.version == index, sheet.marks_at <= text.size, is_safe(safe, keys, index, margin)
  require every key in keys { key.size == keys[index].size }

  claim if matches(keys[index], text[sheet.marks_at..]) >= safe {
    not is_in_doubt(sheet, text, keys, margin)
  }

  spec marked = text[sheet.marks_at..]
  spec score = matches(keys[index], marked)

  // No key gains more than its limit, and a higher score only lowers that.
  prove every key in keys {
    matches(key, marked) - score <= most_gain(keys[index], key, score)
  } by {
    gain_is_limited(keys[index], key, marked)  // This is why `most_gain` is a limit.
  }
}

// Returns the doubts about a batch, in its order. `scores` has what each sheet earned by its
// version, whether that's from its code or from a ruling.
pub simd fn Checker.doubts<known>(
  self,
  all_keys: Keys,
  text: [u8],
  batch: [Sheet],
  scores: [Size],
) -> List<Doubt> {
  require scores.size == batch.size
  proved require row.suits(known, all_keys.question_count), @printed == all_keys.printed
  proved require keys.are_scores(scores, @printed, text, batch)

  // Every sheet that's in doubt is listed, however high its score, and no other sheet is.
  claim every at, sheet in batch {
    is_in_doubt(sheet, text, @printed, @margin) == any doubt in result { doubt.sheet == at }
  }

  claim every j in 0..result.size {
    every i in 0..j { result[i].sheet < result[j].sheet }
  }

  claim every doubt in result {
    doubt.sheet < batch.size
      and keys.is_best_fit(doubt.best, @printed, text[batch[doubt.sheet].marks_at..])
  }

  simd512.enable()

  // Whether a score is safe can't be predicted, so the others are listed first, with no branch.
  var unsafe = List<Size>.filled(batch.size, 0), count: Size = 0
  for at, sheet in batch {
    invariant count <= at and every j in 0..count {
      unsafe[j] < at and every i in 0..j { unsafe[i] < unsafe[j] }
    }

    invariant every done in 0..at {
      if is_in_doubt(batch[done], text, @printed, @margin) {
        any i in 0..count { unsafe[i] == done }
      }
    }

    proof if sheet.version is some(index) and index < @safe_scores.size {
      safe_sheet_is_not_in_doubt(sheet, text, @printed, @margin, index, @safe_scores[index])
    }

    unsafe[count] = at
    count += if sheet.version is some(index) { Int(scores[at] < @safe_scores[index]) } else { 1 }
  }

  var doubts = List<Doubt>()
  for done, at in unsafe[..count] {
    invariant every doubt in doubts {
      doubt.sheet < batch.size
        and batch[doubt.sheet].marks_at <= text.size
        and is_in_doubt(batch[doubt.sheet], text, @printed, @margin)
        and keys.is_best_fit(doubt.best, @printed, text[batch[doubt.sheet].marks_at..])
        and (done == count or doubt.sheet < unsafe[done])
    }

    invariant every i in 0..done {
      if is_in_doubt(batch[unsafe[i]], text, @printed, @margin) {
        any doubt in doubts { doubt.sheet == unsafe[i] }
      }
    }

    best = all_keys.best_fit<known>(text[batch[at].marks_at..])
    if batch[at].version is none
        or (is_suspect(scores[at], best, @margin) and not batch[at].is_ruled) {
      doubts.push(Doubt { sheet: at, best })
    }
  }

  doubts
}

// Returns two versions whose keys differ in too few places for any sheet to gain the margin.
pub fn first_alike(keys: [List<u8>], margin: Margin) -> (Size, Size)? {
  for second in 0..keys.size {
    for first in 0..second {
      if shuffle.key_distance(keys[first], keys[second]) < margin { return (first, second) }
    }
  }

  none
}
