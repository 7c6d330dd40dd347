// Scores a sheet by comparing it, just as it was printed, with a version's printed key.
import cpu/simd512
import ./row { Row, lanes }
import ./sheets { Sheet }

// The version whose key gives a sheet the most marks, or the first of those that tie.
pub data Fit { version: Size, score: Size }

// `rows` has one version's key after another.
pub type Keys { question_count: Size, pub readonly version_count: Size, rows: List<Row> }

pub fn Keys.new(keys: [List<u8>]) -> Keys {
  rows = keys.flat_map(key => row.filled_by(key.size, at => key[at]))
  Keys { question_count: keys[0].size, version_count: keys.size, rows }
}

// This reads whole rows of `sheet`, so it needs room after the last question.
pub inline fn Keys.score<known>(self, version: Size, sheet: [u8]) -> Size {
  row_count = row.count_for<known>(@question_count)
  key = @rows[version * row_count..][..row_count]
  printed = sheet[..row_count * lanes]
  var score: Size = 0
  for at in 0..row_count {
    used = if at == row_count - 1 { row.last_lanes(@question_count) } else { ~u64(0) }
    score += (row.equal_bits(row.load(printed, at * lanes), key[at]) & used).count_ones()
  }

  score
}

pub inline fn Keys.best_fit<known>(self, sheet: [u8]) -> Fit {
  var best_version: Size = 0, best_score: Size = 0
  for version in 0..@version_count {
    score = @score<known>(version, sheet)
    best_version = if score > best_score { version } else { best_version }
    best_score = max(best_score, score)
  }

  Fit { version: best_version, score: best_score }
}

// Scores each sheet by the version that its own code names, and by no other. One with none gets 0.
pub simd fn Keys.scores<known>(self, text: [u8], batch: [Sheet]) -> List<Size> {
  simd512.enable()
  var scores = List<Size>.filled(batch.size, 0)
  for at, sheet in batch {
    if sheet.version is some(index) { scores[at] = @score<known>(index, text[sheet.marks_at..]) }
  }

  scores
}
