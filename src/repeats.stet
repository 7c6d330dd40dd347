// Finds the scored sheets whose candidate is that of an earlier one.
import parallel
import xxh

// A scored sheet, as the claims see it.
pub spec data Scored { line: Int, candidate: List<u8> }

// `end` is where the sheet's candidate ends in its roll's `candidates`.
type Entry { line: Size, end: Size }

// Some sheets' lines and candidates. The candidates are packed end to end, to save memory.
pub type Roll {
  candidates: List<u8> = [],
  entries: List<Entry> = [],
  pub readonly sheets: ProofOnly<List<Scored>> = proof_only([]),
}
  claim @sheets.size == @entries.size and start_of(@entries, @entries.size) == @candidates.size
  claim every at, entry in @entries {
    start_of(@entries, at) <= entry.end <= @candidates.size
      and @sheets[at].line == entry.line
      and @sheets[at].candidate == @candidates[start_of(@entries, at)..entry.end]
  }
  claim every later in 0..@entries.size {
    every earlier in 0..later { @entries[earlier].line < @entries[later].line }
  }

spec fn start_of(entries: [Entry], at: Int) -> Int { entries.get(at - 1)?.end else 0 }

pub fn Roll.new() -> Roll {
  claim result.sheets.size == 0

  Roll {}
}

// Sheets are added in the order of their lines.
pub fn Roll.add(edit self, line: Size, candidate: [u8]) {
  require if @entries.last() is some(last) { last.line < line }

  claim @sheets == old @sheets + [Scored { line, candidate }]

  @sheets = proof_only(@sheets + [Scored { line, candidate }])
  @candidates.extend(candidate)
  @entries.push(Entry { line, end: @candidates.size })
}

fn Roll.candidate(self, at: Size) -> [u8] {
  require at < @entries.size

  claim result == @sheets[at].candidate

  @candidates[if at == 0 { 0 } else { @entries[at - 1].end }..@entries[at].end]
}

pub data Repeat { line: Size, candidate: [u8], first_line: Size }

// Whether both its lines have its candidate, and no line before `first_line` does.
spec fn is_true(repeat: Repeat, sheets: [Scored]) -> Bool {
  repeat.first_line < repeat.line
    and (any sheet in sheets {
      sheet.candidate == repeat.candidate and sheet.line == repeat.line
    })
    and (any sheet in sheets {
      sheet.candidate == repeat.candidate and sheet.line == repeat.first_line
    })
    and every sheet in sheets {
      if sheet.candidate == repeat.candidate { repeat.first_line <= sheet.line }
    }
}

// Whether, of any two sheets with one candidate, the later is listed.
spec fn misses_none(found: [Repeat], sheets: [Scored]) -> Bool {
  every later in sheets {
    every earlier in sheets {
      if earlier.candidate == later.candidate and earlier.line < later.line {
        any repeat in found { repeat.line == later.line }
      }
    }
  }
}

fn Roll.repeats(self) -> List<Repeat> {
  claim every repeat in result { is_true(repeat, @sheets) }
  claim misses_none(result, @sheets)

  var first_lines = Map<[u8], Size>(), found = List<Repeat>()
  for at, entry in @entries {
    invariant every done in 0..at {
      first_lines.get(@sheets[done].candidate) is some(first)
        and first <= @sheets[done].line
        and (first == @sheets[done].line
          or any repeat in found { repeat.line == @sheets[done].line })
    }

    invariant every known, first in first_lines {
      any done in 0..at {
        @sheets[done].candidate == known and @sheets[done].line == first
      }
    }

    candidate = @candidate(at)
    first_line = first_lines.get_or_insert(candidate, entry.line)
    if first_line != entry.line {
      found.push(Repeat { line: entry.line, candidate, first_line })
    }
  }

  found
}

// One table of a national sitting's candidates would miss the cache at every sheet. So they're
// dealt into groups by a hash, and each group is searched by itself, on any core.
const group_count = 256

spec fn group_for(candidate: [u8]) -> Int {
  opaque

  claim 0 <= result < group_count

  xxh.xxh64_spec(candidate, 0) % group_count
}

fn group_of(candidate: [u8]) -> Size {
  claim result == group_for(candidate)

  Size(xxh.xxh64(candidate) % group_count)
}

// The scored sheets of a whole sitting. Each is in its candidate's group, and in no other.
pub type Register {
  groups: List<Roll>,
  pub readonly sheets: ProofOnly<List<Scored>> = proof_only([]),
}
  claim @groups.size == group_count
  claim every sheet in @sheets { @groups[group_for(sheet.candidate)].sheets.has(sheet) }
  claim every at, group in @groups {
    every sheet in group.sheets { group_for(sheet.candidate) == at and @sheets.has(sheet) }
  }

pub fn Register.new() -> Register { Register { groups: List.filled(group_count, Roll.new()) } }

// Adds the sitting's next sheets, with `offset` added to their lines.
pub fn Register.add(edit self, roll: Roll, offset: Size) {
  claim @sheets
    == old @sheets + roll.sheets.map(sheet => Scored { ..sheet, line: offset + sheet.line })

  for at, entry in roll.entries { @add_one(offset + entry.line, roll.candidate(at)) }
}

fn Register.add_one(edit self, line: Size, candidate: [u8]) {
  claim @sheets == old @sheets + [Scored { line, candidate }]

  @groups[group_of(candidate)].add(line, candidate)
  @sheets = proof_only(@sheets + [Scored { line, candidate }])
}

// Returns the repeats in the order of their lines.
pub fn Register.repeats(self) -> List<Repeat> {
  claim every repeat in result { is_true(repeat, @sheets) }
  claim misses_none(result, @sheets)
  claim every at in 1..result.size { result[at - 1].line <= result[at].line }

  by_group = parallel.map(@groups, group => group.repeats())

  // A candidate's sheets are all in one group, so it's enough that no group misses any.
  prove every at, group in @groups { misses_none(by_group[at], group.sheets) }
  var found = by_group.flatten()
  found.sort_by_int(repeat => repeat.line)
  found
}

pub const header = "line,candidate,first_line\n"

// Adds its row of repeats.csv, where lines count from 1.
pub fn Repeat.add_row(self, edit rows: List<u8>) {
  rows.extend_number(@line + 1, 10)
  rows.push(',')
  rows.extend(@candidate)
  rows.push(',')
  rows.extend_number(@first_line + 1, 10)
  rows.push('\n')
}
