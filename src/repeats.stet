// Finds the scored sheets whose candidate is that of an earlier one.
import parallel
import xxh

// `end` is where the sheet's candidate ends in its roll's `candidates`.
type Entry { line: Size, end: Size }

// Some sheets' lines and candidates. The candidates are packed end to end, to save memory.
pub type Roll { candidates: List<u8> = [], entries: List<Entry> = [] }

pub fn Roll.new() -> Roll { Roll {} }

pub fn Roll.add(edit self, line: Size, candidate: [u8]) {
  @candidates.extend(candidate)
  @entries.push(Entry { line, end: @candidates.size })
}

fn Roll.candidate(self, at: Size) -> [u8] {
  @candidates[if at == 0 { 0 } else { @entries[at - 1].end }..@entries[at].end]
}

pub data Repeat { line: Size, candidate: [u8], first_line: Size }

fn Roll.repeats(self) -> List<Repeat> {
  var first_lines = Map<[u8], Size>(), found = List<Repeat>()
  for at, entry in @entries {
    candidate = @candidate(at)
    first_line = first_lines.get_or_insert(candidate, entry.line)
    if first_line != entry.line {
      found.push(Repeat { line: entry.line, candidate, first_line })
    }
  }

  found
}

// One table of a national sitting's candidates would miss the cache at every sheet. So they're
// dealt into groups by a hash, and each group is searched by itself, on any core.
const group_count = 256

fn group_of(candidate: [u8]) -> Size { Size(xxh.xxh64(candidate) % group_count) }

// The scored sheets of a whole sitting.
pub type Register { groups: List<Roll> }

pub fn Register.new() -> Register { Register { groups: List.filled(group_count, Roll.new()) } }

// Adds the sitting's next sheets, with `offset` added to their lines.
pub fn Register.add(edit self, roll: Roll, offset: Size) {
  for at, entry in roll.entries {
    candidate = roll.candidate(at)
    @groups[group_of(candidate)].add(offset + entry.line, candidate)
  }
}

// Returns the repeats in the order of their lines.
pub fn Register.repeats(self) -> List<Repeat> {
  var found = parallel.map(@groups, group => group.repeats()).flatten()
  found.sort_by_int(repeat => repeat.line)
  found
}

pub const header = "line,candidate,first_line\n"

// Adds its row of repeats.csv, where lines count from 1.
pub fn Repeat.add_row(self, edit rows: List<u8>) {
  rows.extend_number(@line + 1, 10)
  rows.push(',')
  rows.extend(@candidate)
  rows.push(',')
  rows.extend_number(@first_line + 1, 10)
  rows.push('\n')
}
