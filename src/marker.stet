// Marks a batch of sheets, by passing them through the vector code a tile at a time.
import ./exam { Exam }
import ./marks
import ./sheets { Sheet }
import ./tile { Column, Table, lanes, starts_of }
import ./version { Version }

// The bytes that a batch's text needs after its last sheet, since marks are loaded 16 at a time.
pub const padding = tile.step - 1

// One version, in the form that the vector code takes. Each list has an item for each printed
// place.
type Decoder { questions: List<Size>, tables: List<Table> }

pub type Marker { master_key: List<u8>, decoders: List<Decoder>, outcomes: List<List<u8>> }

// Returns all that an answer to the question can be: an option's letter, blank, double or stray.
pub fn outcomes_of(question: exam.Question) -> List<u8> {
  List.filled_by(question.options.size, i => exam.letter(i))
    + [marks.blank, marks.double, marks.stray]
}

pub fn Marker.new(master: Exam, versions: [Version]) -> Marker {
  proved require every printed in versions { version.is_fair(printed, master) }

  Marker {
    master_key: master.questions.map(question => exam.letter(question.key)),
    decoders: versions.map(printed => Decoder {
      questions: printed.slots.map(slot => slot.question),
      tables: printed.slots.map(slot => tile.table_for(slot)),
    }),
    outcomes: master.questions.map(question => outcomes_of(question)),
  }
}

// How often each of `outcomes_of` came up, for each master question.
pub data Tally { counts: List<List<Int>> }

pub fn Tally.add(edit self, other: Tally) {
  for question, counts in other.counts {
    for outcome, count in counts { @counts[question][outcome] += count }
  }
}

pub fn Marker.empty_tally(self) -> Tally {
  Tally { counts: @outcomes.map(outcomes => List.filled(outcomes.size, 0)) }
}

// The results of a batch. A sheet with no version has none.
pub type Marked {
  pub readonly scores: List<u32?>,
  pub readonly tally: Tally,
  rows: List<u8>,
  row_size: Size,
  question_count: Size,
}

// Returns a scored sheet's answers, in the master's order and with its letters.
pub fn Marked.answers(self, sheet: Size) -> [u8] {
  require @scores[sheet] is not none

  @rows[sheet * @row_size..][..@question_count]
}

simd fn Marker.count_outcomes(self, master: [Column], used: Size, edit tally: Tally) {
  for question, outcomes in @outcomes {
    tile.count_marks(master[question], used, outcomes, edit tally.counts[question])
  }
}

// Unscrambles and scores each sheet by the version that its own code names, and by no other.
pub fn Marker.mark(self, text: [u8], batch: [Sheet]) -> Marked {
  // A tile shares its lookup tables, so its sheets have to be of one version.
  var by_version = List.filled(@decoders.size, List<Size>())
  for at, sheet in batch {
    if sheet.version is some(index) { by_version[index].push(at) }
  }

  var printed = tile.columns_for(@master_key.size), master = tile.columns_for(@master_key.size)
  var tally = @empty_tally()
  row_size = master.size
  var rows = List.filled(batch.size * row_size, u8(0)), scores = List<u32?>.filled(batch.size, none)
  for index, decoder in @decoders {
    for members in by_version[index].chunks(lanes) {
      tile.load(text, starts_of(members.size, k => batch[members[k]].marks_at), edit printed)
      tile.unscramble(printed, decoder.questions, decoder.tables, edit master)
      tile.store(master, starts_of(members.size, k => members[k] * row_size), edit rows)
      @count_outcomes(master, members.size, edit tally)

      totals = tile.count_matches(master, @master_key)
      for k, member in members { scores[member] = totals[k] }
    }
  }

  Marked { scores, tally, rows, row_size, question_count: @master_key.size }
}
