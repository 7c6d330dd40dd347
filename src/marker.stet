// Puts a sheet's marks back in the master's order and letters, a row at a time, and counts them.
import ./exam { Exam, letter, max_options }
import ./marks
import ./row { Row, lanes }
import ./version { Slot, Version }

// The loops that are unrolled look up this many letters, so no exam looks up fewer.
const usual_letters = 5

// Each row of answers is shuffled from every row of the sheet. Past this many rows, it's quicker to
// fetch each mark by itself.
const most_rows_shuffled = 4

// One version, in the form that the vector code takes. `places` has each master question's place on
// the paper. For each row of the master's questions, `tables` has:
// - the lane of each one's place
// - the row of each one's place, which only matters if the sheet is shuffled
// - a row for each printed letter, with what that letter means for each question
type Decoder { places: List<Size>, tables: List<Row> }

// Returns what a mark becomes if it's no option's letter.
inline fn without_option(mark: u8) -> u8 { min(mark, marks.stray) }

// The letters that have no table don't need one.
pub proof fn later_letters_are_stray(slot: Slot, mark: u8) {
  require mark == '-' or mark == '*' or 'A' + slot.options.size <= mark <= 'Z'

  claim without_option(mark) == marks.to_master(slot, mark)
}

// Whether these are the tables for row `at` of the master's questions.
spec fn are_tables_for(tables: [Row], at: Int, printed: Version, places: [Size]) -> Bool {
  2 <= tables.size <= 2 + max_options and every k in 0..lanes {
    if places.get(at * lanes + k) is some(place) {
      place < printed.slots.size
        and tables[0][k] == place % lanes
        and (tables[1][k] == place / lanes or places.size > most_rows_shuffled * lanes)
        and every i in 0..tables.size - 2 {
          tables[2 + i][k] == marks.to_master(printed.slots[place], letter(i))
        }
    }
  }
}

spec fn Decoder.is_for(self, printed: Version, letter_count: Size) -> Bool {
  group = 2 + letter_count
  @places.size == printed.slots.size
    and (every at, slot in printed.slots { @places.get(slot.question) == at })
    and @tables.size == row.needed_for(@places.size) * group
    and every at in 0..row.needed_for(@places.size) {
      are_tables_for(@tables[at * group..][..group], at, printed, @places)
    }
}

fn tables_for(at: Size, printed: Version, places: [Size], letter_count: Size) -> List<Row> {
  proved require letter_count <= max_options, every place in places { place < printed.slots.size }

  claim result.size == 2 + letter_count and are_tables_for(result, at, printed, places)

  var tables = List.filled(2 + letter_count, [u8(0); lanes])
  for k, place in places[at * lanes..].first_items(lanes) {
    tables[0][k] = u8(place % lanes)
    if places.size <= most_rows_shuffled * lanes { tables[1][k] = u8(place / lanes) }
    for i in 0..letter_count {
      tables[2 + i][k] = marks.to_master(printed.slots[place], letter(i))
    }
  }

  tables
}

fn Decoder.new(printed: Version, letter_count: Size) -> Decoder {
  proved require letter_count <= max_options
  proved require every slot in printed.slots { slot.question < printed.slots.size }
  proved require every j in 0..printed.slots.size {
    every i in 0..j { printed.slots[i].question != printed.slots[j].question }
  }

  claim result.is_for(printed, letter_count)

  // Each lookup table agrees with the plain marking.
  claim every slot in printed.slots {
    every i in 0..letter_count {
      result.tables[slot.question / lanes * (2 + letter_count) + 2 + i][slot.question % lanes]
        == marks.to_master(slot, letter(i))
    }
  }

  size = printed.slots.size
  var places = List<Size>.filled(size, 0)
  for at, slot in printed.slots { places[slot.question] = at }

  spec group = 2 + letter_count
  var tables = List<Row>()
  for at in 0..size.ceil_div(lanes) {
    invariant tables.size == at * group
    invariant every done in 0..at {
      are_tables_for(tables[done * group..][..group], done, printed, places)
    }

    tables.append(tables_for(at, printed, places, letter_count))
  }

  prove every slot in printed.slots {
    every i in 0..letter_count {
      tables[slot.question / lanes * group + 2 + i][slot.question % lanes]
        == marks.to_master(slot, letter(i))
    }
  } by {
    spec own = tables[slot.question / lanes * group..][..group]
    prove are_tables_for(own, slot.question / lanes, printed, places)
  }

  Decoder { places, tables }
}

pub type Marker {
  pub readonly question_count: Size,
  pub readonly versions: ProofOnly<List<Version>>,
  letter_count: Size,
  decoders: List<Decoder>,
}
  claim @decoders.size == @versions.size and @letter_count <= max_options
  claim every printed in @versions {
    printed.slots.size == @question_count
      and every slot in printed.slots { slot.options.size <= @letter_count }
  }
  claim every at, decoder in @decoders { decoder.is_for(@versions[at], @letter_count) }

pub fn Marker.new(master: Exam, versions: [Version]) -> Marker {
  proved require every printed in versions { version.is_fair(printed, master) }

  claim result.question_count == master.questions.size and result.versions == versions

  var letter_count: Size = usual_letters
  for at, question in master.questions {
    invariant every done in 0..at { master.questions[done].options.size <= letter_count }

    letter_count = max(letter_count, question.options.size)
  }

  decoders = versions.map(printed => Decoder.new(printed, letter_count))
  Marker {
    question_count: master.questions.size,
    versions: proof_only(versions),
    letter_count,
    decoders,
  }
}

// Whether the loops that were compiled for `known` have the right numbers of rows and letters.
pub spec fn Marker.suits(self, known: Int) -> Bool {
  row.suits(known, @question_count) and (known == 0 or @letter_count == usual_letters)
}

// Returns the number of rows that the hot loops may take as known, as `row.count_for` describes.
pub fn Marker.known_rows(self) -> Size {
  claim @suits(result)

  if @letter_count == usual_letters { row.count_for<0>(@question_count) } else { 0 }
}

// A lane of `Counters` can count this many sheets.
pub const most_counted = 255

// Counts the latest sheets' answers. For each row of the master's questions, it has a row for
// blanks, a row for double marks and a row for each letter. Stray marks are whatever is left.
pub type Counters { rows: List<Row> }

// The same for any number of sheets.
pub type Tally { counts: List<Int> }

fn Marker.counter_count(self) -> Size { row.count_for<0>(@question_count) * (2 + @letter_count) }

pub fn Marker.empty_counters(self) -> Counters {
  Counters { rows: List.filled(@counter_count(), [u8(0); lanes]) }
}

pub fn Marker.empty_tally(self) -> Tally {
  Tally { counts: List.filled(@counter_count() * lanes, 0) }
}

// Adds the counters to the tally, and clears them.
pub simd fn Tally.drain(edit self, edit counters: Counters) {
  for at, edit counter in counters.rows {
    edit counts = @counts[at * lanes..][..lanes]
    for k in 0..lanes { counts[k] += counter[k] }
    counter = [0; lanes]
  }
}

pub simd fn Tally.add(edit self, other: Tally) {
  require other.counts.size == @counts.size

  for at, count in other.counts { @counts[at] += count }
}

// Returns all that an answer to the question can be: an option's letter, blank, double or stray.
pub fn possible_answers(question: exam.Question) -> List<u8> {
  List.filled_by(question.options.size, i => letter(i)) + [marks.blank, marks.double, marks.stray]
}

// Returns how often each of `possible_answers` came up for master question `at`, among
// `sheet_count`.
pub fn Marker.counts_of(
  self,
  tally: Tally,
  at: Size,
  option_count: Size,
  sheet_count: Int,
) -> List<Int> {
  first = at / lanes * (2 + @letter_count)
  found = List.filled_by(2 + option_count, i => tally.counts[(first + i) * lanes + at % lanes])
  found[2..] + found[..2] + [sheet_count - found.sum()]
}

// Taking 255 from a byte adds 1, and 255 is what a vector comparison gives.
inline fn count(edit counter: Row, answers: Row, wanted: u8) {
  for k in 0..lanes {
    counter[k] = counter[k] -% if answers[k] == wanted { u8(255) } else { 0 }
  }
}

// Returns the marks for row `at` of the master's questions, still in the paper's letters.
inline fn Decoder.gather(
  self,
  sheet: [u8],
  row_count: Size,
  at: Size,
  lane_of: Row,
  row_of: Row,
) -> Row {
  require row_count >= 1, sheet.size == row_count * lanes
  proved require every k in 0..lanes {
    if @places.get(at * lanes + k) is some(place) {
      place < sheet.size
        and lane_of[k] == place % lanes
        and (row_of[k] == place / lanes or row_count > most_rows_shuffled)
    }
  }

  claim every k in 0..lanes {
    if @places.get(at * lanes + k) is some(place) { result[k] == sheet[place] }
  }

  if row_count > most_rows_shuffled {
    var fetched = [u8(0); lanes]
    for k, place in @places[at * lanes..].first_items(lanes) { fetched[k] = sheet[place] }
    return fetched
  }

  var gathered = row.shuffle(row.load(sheet, 0), lane_of)
  for from in 1..row_count {
    invariant every k in 0..lanes {
      if row_of[k] < from { gathered[k] == sheet[row_of[k] * lanes + lane_of[k] % lanes] }
    }

    row.blend(edit gathered, row.shuffle(row.load(sheet, from * lanes), lane_of), row_of, u8(from))
  }

  gathered
}

// Turns a row's marks from the paper's letters into the master's.
inline fn translate(gathered: Row, tables: [Row], letter_count: Size) -> Row {
  require tables.size == 2 + letter_count

  claim every k in 0..lanes { result[k] == looked_up(gathered[k], k, tables, letter_count) }

  var translated = [u8(0); lanes]
  for k in 0..lanes { translated[k] = without_option(gathered[k]) }
  for i in 0..letter_count {
    row.blend(edit translated, tables[2 + i], gathered, letter(i))
  }

  translated
}

spec fn looked_up(mark: u8, lane: Int, tables: [Row], letter_count: Int) -> u8 {
  require 0 <= lane < lanes, 2 + letter_count <= tables.size

  if 'A' <= mark < 'A' + letter_count {
    tables[2 + (mark - 'A')][lane]
  } else {
    without_option(mark)
  }
}

spec fn is_answer_at(place: Size, answer: u8, slots: [Slot], sheet: [u8]) -> Bool {
  place < slots.size
    and place < sheet.size
    and if marks.is_mark(sheet[place]) { answer == marks.to_master(slots[place], sheet[place]) }
}

// Unscrambles a sheet by the given version, and counts its answers. It reads and writes whole rows,
// so both slices need room after the last question, and what it leaves there is of no use.
pub inline fn Marker.unscramble<known>(
  self,
  version: Size,
  sheet: [u8],
  edit answers: [u8],
  edit counters: Counters,
) {
  proved require @suits(known)

  claim if marks.are_marks(sheet[..@question_count]) {
    marks.are_answers_on(answers[..@question_count], @versions[version], sheet[..@question_count])
  }

  row_count = row.count_for<known>(@question_count)
  letter_count = if known > 0 { usual_letters } else { @letter_count }
  group = 2 + letter_count
  decoder = @decoders[version]
  spec slots = @versions[version].slots
  all_tables = decoder.tables[..row_count * group]
  edit all_counters = counters.rows[..row_count * group]
  printed = sheet[..row_count * lanes]
  edit written = answers[..row_count * lanes]
  for at in 0..row_count {
    invariant every question, place in decoder.places {
      if question < at * lanes { is_answer_at(place, written[question], slots, sheet) }
    }

    tables = all_tables[at * group..][..group]
    prove tables == decoder.tables[at * group..][..group]
    prove are_tables_for(tables, at, @versions[version], decoder.places)
    gathered = decoder.gather(printed, row_count, at, tables[0], tables[1])
    translated = translate(gathered, tables, letter_count)
    prove every k in 0..lanes {
      if decoder.places.get(at * lanes + k) is some(place) {
        is_answer_at(place, translated[k], slots, sheet)
      }
    }

    row.store(translated, edit written, at * lanes)

    edit counted = all_counters[at * group..][..group]
    count(edit counted[0], translated, marks.blank)
    count(edit counted[1], translated, marks.double)
    for i in 0..letter_count { count(edit counted[2 + i], translated, letter(i)) }
  }
}
