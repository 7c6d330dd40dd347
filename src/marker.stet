// Marks a batch of sheets, by passing them through the vector code a tile at a time.
import ./exam { Exam }
import ./marks
import ./sheets { Sheet }
import ./tile { Place, lanes, starts_of }
import ./version { Version }

// `versions` has each version's places in their printed order, and `outcomes` has each master
// question's.
pub type Marker { versions: List<List<Place>>, outcomes: List<List<u8>> }

// Returns all that an answer to the question can be: an option's letter, blank, double or stray.
pub fn outcomes_of(question: exam.Question) -> List<u8> {
  List.filled_by(question.options.size, i => exam.letter(i))
    + [marks.blank, marks.double, marks.stray]
}

pub fn Marker.new(master: Exam, versions: [Version]) -> Marker {
  proved require every printed in versions { version.is_fair(printed, master) }

  Marker {
    versions: versions.map(printed => printed.slots.map(slot => Place {
      question: slot.question,
      table: tile.table_for(slot),
      right: exam.letter(master.questions[slot.question].key),
    })),
    outcomes: master.questions.map(question => outcomes_of(question)),
  }
}

// How often each of `outcomes_of` came up, for one master question after another.
pub data Tally { counts: List<Int> }

pub fn Tally.add(edit self, other: Tally) {
  for outcome, count in other.counts { @counts[outcome] += count }
}

pub fn Marker.empty_tally(self) -> Tally {
  Tally { counts: List.filled(@outcomes.sum(outcomes => outcomes.size), 0) }
}

// The results of a batch. A sheet with no version has none.
//
// `answers` has a row for each master question, `stride` bytes apart. Byte i of a row is the answer
// on sheet `order[i]`.
pub type Marked {
  pub readonly scores: List<u32?>,
  pub readonly tally: Tally,
  order: List<Size>,
  answers: List<u8>,
  stride: Size,
  question_count: Size,
}

// Writes each scored sheet's answers at `starts[sheet]`, in the master's order and with its
// letters. `text` has to end with room for one more sheet's, which a short tile's spare lanes are
// put in.
pub fn Marked.write_answers(self, starts: [Size], edit text: [u8]) {
  for first in 0..@order.size by lanes {
    var tile_starts: tile.Starts = [text.size - @question_count; lanes]
    for k, member in @order[first..min(first + lanes, @order.size)] {
      tile_starts[k] = starts[member]
    }

    tile.store(@answers[first..], @stride, @question_count, tile_starts, edit text)
  }
}

// Returns the sheets that have a version, sorted by it, and where each version's sheets end.
fn sort_by_version(batch: [Sheet], version_count: Size) -> (List<Size>, List<Size>) {
  var next = List<Size>.filled(version_count, 0), total: Size = 0
  for sheet in batch {
    if sheet.version is some(index) { next[index] += 1 }
  }

  for edit first in next { (first, total) = (total, total + first) }

  var order = List<Size>.filled(total, 0)
  for at, sheet in batch {
    index = sheet.version else continue
    order[next[index]] = at
    next[index] += 1
  }

  (order, next)
}

// Unscrambles and scores each sheet by the version that its own code names, and by no other.
pub fn Marker.mark(self, text: [u8], batch: [Sheet]) -> Marked {
  // A tile shares its lookup tables, so its sheets have to be of one version.
  (order, ends) = sort_by_version(batch, @versions.size)

  // A short tile writes all of its lanes too, and the next tile writes over the spare ones. Rows
  // are an odd number of cache lines apart, so that a tile's columns don't compete for one cache
  // set.
  stride = (order.size + lanes).round_up(128) + 64
  question_count = @outcomes.size
  var printed = tile.columns_for(question_count)
  var answers = List.filled(question_count * stride, u8(0))
  var scores = List<u32?>.filled(batch.size, none), done: Size = 0
  for index, places in @versions {
    for members in order[done..ends[index]].chunks(lanes) {
      tile.load(text, starts_of(members.size, k => batch[members[k]].marks_at), edit printed)
      totals = tile.unscramble(printed, places, stride, edit answers[done..])
      for k, member in members { scores[member] = totals[k] }
      done += members.size
    }
  }

  var tally = @empty_tally(), first: Size = 0
  for question, outcomes in @outcomes {
    edit row = answers[question * stride..][..order.size.round_up(lanes)]
    row[order.size..].fill(0)

    // The last outcome is counted as whatever the others leave.
    edit counts = tally.counts[first..first + outcomes.size]
    last = outcomes.size - 1
    tile.count_marks(row, outcomes[..last], edit counts[..last])
    counts[last] = order.size - counts[..last].sum()
    first += outcomes.size
  }

  Marked { scores, tally, order, answers, stride, question_count }
}
