// Scores a sheet by comparing it, just as it was printed, with a version's printed key.
import masks
import cpu/simd512
import ./marks { is_match, matches }
import ./row { Row, lanes }
import ./scheme { Key }
import ./sheets { Sheet }

// The version whose key gives a sheet the most marks, or the first of those that tie.
pub data Fit { version: Size, score: Size }

// What scoring has to look at: the first layers alone, all the layers, or the credits too.
type Shape = plain | layered | credited

// Whether scoring that looks at only this much would miss nothing in the key.
spec fn Shape.covers(self, key: Key) -> Bool {
  match self {
    :plain => key.layers.size == 1 and not key.credited.has(true)
    :layered => not key.credited.has(true)
    :credited => true
  }
}

fn shape_of(keys: [Key]) -> Shape {
  claim every key in keys { result.covers(key) }

  if keys.any(key => key.credited.has(true)) { return :credited }
  if keys.any(key => key.layers.size > 1) { :layered } else { :plain }
}

// `rows` has the first layer of one version's key after another, and `more` has each one's others.
// `credits` has a bit for each key's credited places, a row at a time.
pub type Keys {
  pub readonly question_count: Size,
  pub readonly version_count: Size,
  pub readonly printed: ProofOnly<List<Key>>,
  shape: Shape,
  rows: List<Row>,
  more: List<List<List<Row>>>,
  credits: List<List<u64>>,
}
  claim @printed.size == @version_count and @version_count > 0
  claim every key in @printed { key.size == @question_count }
  claim @rows.size == @version_count * row.needed_for(@question_count)
  claim every version, key in @printed {
    row.hold(
      @rows[version * row.needed_for(@question_count)..][..row.needed_for(@question_count)],
      key.layers[0],
    )
  }
  claim every key in @printed { @shape.covers(key) }
  claim every version, key in @printed {
    @more.get(version) is some(others) and hold_other_layers(others, key)
  }
  claim every version, key in @printed {
    @credits.get(version) is some(bits) and hold_credits(bits, key)
  }

spec fn hold_other_layers(more: [List<Row>], key: Key) -> Bool {
  more.size == key.layers.size - 1 and every i, rows in more { row.hold(rows, key.layers[i + 1]) }
}

spec fn hold_credits(bits: [u64], key: Key) -> Bool {
  bits.size == row.needed_for(key.size) and every at, word in bits {
    every k in 0..lanes {
      has_bit(word, k) == (key.credited.get(at * lanes + k) == true)
    }
  }
}

fn credits_for(key: Key) -> List<u64> {
  claim hold_credits(result, key)

  List.filled_by(
    key.size.ceil_div(lanes),
    at => masks.bitmask_x64(k => key.credited.get(at * lanes + k) == true),
  )
}

fn rows_for(layer: [u8]) -> List<Row> {
  claim row.hold(result, layer)

  row.filled_by(layer.size, at => layer[at])
}

pub fn Keys.new(keys: [Key]) -> Keys {
  proved require every key in keys { key.size == keys[0].size }

  claim result.printed == keys

  question_count = keys[0].size
  spec row_count = row.needed_for(question_count)
  var rows = List<Row>()
  for done, key in keys {
    invariant rows.size == done * row_count
    invariant every version in 0..done {
      row.hold(rows[version * row_count..][..row_count], keys[version].layers[0])
    }

    rows.append(rows_for(key.layers[0]))
  }

  Keys {
    question_count,
    version_count: keys.size,
    printed: proof_only(keys),
    shape: shape_of(keys),
    rows,
    more: keys.map(key => key.layers[1..].map(layer => rows_for(layer))),
    credits: keys.map(key => credits_for(key)),
  }
}

// This reads whole rows of `sheet`, so it needs room after the last question.
pub inline fn Keys.score<known>(self, version: Size, sheet: [u8]) -> Size {
  proved require row.suits(known, @question_count), version < @version_count

  claim result == matches(@printed[version], sheet)

  match @shape {
    :plain => @score_with<known>(version, sheet, :plain)
    :layered => @score_with<known>(version, sheet, :layered)
    :credited => @score_with<known>(version, sheet, :credited)
  }
}

// `shape` is a constant at each call, so that each gets its own copy of the loops. Plain keys then
// take less than half the time.
inline fn Keys.score_with<known>(self, version: Size, sheet: [u8], shape: Shape) -> Size {
  proved require row.suits(known, @question_count), version < @version_count
  proved require shape == @shape

  claim result == matches(@printed[version], sheet)

  row_count = row.count_for<known>(@question_count)
  key = @rows[version * row_count..][..row_count]
  printed = sheet[..row_count * lanes]
  spec letters = @printed[version]
  prove row.hold(key, letters.layers[0])
  var score: Size = 0
  for at in 0..row_count {
    invariant score == matches_before(min(at * lanes, letters.size), letters, sheet)

    used = if at == row_count - 1 { row.last_lanes(@question_count) } else { ~u64(0) }
    marked = row.load(printed, at * lanes)
    var equal = row.equal_bits(marked, key[at])
    if shape is not :plain { equal |= bits_in_any(@more[version], at, marked) }
    if shape is :credited { equal |= @credits[version][at] & row.letter_bits(marked) }
    prove every k in 0..lanes {
      if at * lanes + k < letters.size {
        has_bit(equal, k) == letters.has(at * lanes + k, marked[k])
      }
    }

    proof row_adds_its_matches(letters, sheet, at * lanes, equal & used)
    score += (equal & used).count_ones()
  }

  score
}

// Returns a bit for each lane in which any layer's row `at` has the mark.
inline fn bits_in_any(layers: [List<Row>], at: Size, marked: Row) -> u64 {
  claim every k in 0..lanes {
    has_bit(result, k)
      == any layer in layers { layer.get(at) is some(letters) and letters[k] == marked[k] }
  }

  var equal: u64 = 0
  for layer in layers { equal |= row.equal_bits(marked, layer[at]) }

  equal
}

spec fn matches_before(end: Int, key: Key, sheet: [u8]) -> Int {
  range_list(0, end).count(at => is_match(key, sheet, at))
}

proof fn row_adds_its_matches(key: Key, sheet: [u8], from: Int, bits: u64) {
  require 0 <= from <= key.size
  require every k in 0..lanes {
    has_bit(bits, k) == (from + k < key.size and is_match(key, sheet, from + k))
  }

  claim matches_before(min(from + lanes, key.size), key, sheet)
    == matches_before(from, key, sheet) + bits.count_ones()

  prove every n in 0..=lanes {
    matches_before(min(from + n, key.size), key, sheet)
      == matches_before(from, key, sheet) + range_list(0, n).count(k => has_bit(bits, k))
  }

  row.ones_are_counted(bits)
}

pub spec fn is_best_fit(fit: Fit, keys: [Key], sheet: [u8]) -> Bool {
  fit.version < keys.size
    and fit.score == matches(keys[fit.version], sheet)
    and (every key in keys { matches(key, sheet) <= fit.score })
    and (every earlier in 0..fit.version { matches(keys[earlier], sheet) < fit.score })
}

pub inline fn Keys.best_fit<known>(self, sheet: [u8]) -> Fit {
  proved require row.suits(known, @question_count)

  claim is_best_fit(result, @printed, sheet)

  match @shape {
    :plain => @best_fit_with<known>(sheet, :plain)
    :layered => @best_fit_with<known>(sheet, :layered)
    :credited => @best_fit_with<known>(sheet, :credited)
  }
}

inline fn Keys.best_fit_with<known>(self, sheet: [u8], shape: Shape) -> Fit {
  proved require row.suits(known, @question_count), shape == @shape

  claim is_best_fit(result, @printed, sheet)

  var best_version: Size = 0, best_score: Size = 0
  for version in 0..@version_count {
    invariant if version == 0 {
      best_version == 0 and best_score == 0
    } else {
      best_version < version and best_score == matches(@printed[best_version], sheet)
    }

    score = @score_with<known>(version, sheet, shape)
    best_version = if score > best_score { version } else { best_version }
    best_score = max(best_score, score)
  }

  Fit { version: best_version, score: best_score }
}

pub simd fn Keys.scores<known>(self, text: [u8], batch: [Sheet]) -> List<Size> {
  proved require row.suits(known, @question_count)
  proved require every sheet in batch {
    if sheet.version is some(index) { index < @version_count }
  }

  // Each sheet is scored by its version, whether that's from its code or from a ruling, and by no
  // other. One with none gets 0.
  claim are_scores(result, @printed, text, batch)

  simd512.enable()
  var scores = List<Size>.filled(batch.size, 0)
  for at, sheet in batch {
    if sheet.version is some(index) { scores[at] = @score<known>(index, text[sheet.marks_at..]) }
  }

  scores
}

pub spec fn are_scores(scores: [Size], keys: [Key], text: [u8], batch: [Sheet]) -> Bool {
  scores.size == batch.size and every at, sheet in batch {
    if sheet.version is some(index) {
      index < keys.size
        and sheet.marks_at <= text.size
        and scores[at] == matches(keys[index], text[sheet.marks_at..])
    } else {
      scores[at] == 0
    }
  }
}
