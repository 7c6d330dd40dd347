// The rows of scores.csv, which are written in whole vectors.
part of report

pub const scores_header = "candidate,version,score,flagged,answers\n"

// The score and flag cells of a row, such as `87,no,`. They're always copied as 32 bytes.
type Cells { bytes: [u8; 32], size: u8 }

spec fn Cells.show(self, score: Int, is_flagged: Bool) -> Bool {
  @size <= 32 and @bytes[..@size] == cells_for(score, is_flagged)
}

fn Cells.new(score: Size, is_flagged: Bool) -> Cells {
  claim result.show(score, is_flagged)

  text = "{score},{if is_flagged { "yes" } else { "no" }},"
  var bytes = [u8(0); 32]
  bytes[..text.size].copy_from(text)
  Cells { bytes, size: u8(text.size) }
}

pub fn Part.score_rows(self) -> [u8] { @buffer[..@rows_size] }

// Writes a sheet's candidate and its ruled code at `from`, and returns their size.
fn write_ruled_label(text: [u8], sheet: Sheet, index: Size, from: Size, edit rows: [u8]) -> Size {
  proved require sheet.is_ruled, sheet.version == index, sheet.start <= sheet.marks_at <= text.size

  claim from + result <= rows.size
    and rows[..from + result] == (old rows)[..from] + label_for(text, sheet)

  written = concat([candidate_of_sheet(text, sheet), ",{index + 1},"])
  rows[from..][..written.size].copy_from(written)
  written.size
}

// Writes a sheet's row of scores.csv at `from`, and returns where it ends. Each part of the row is
// copied in whole vectors, and the next part is written over the excess.
inline fn Reporter.write_row<known>(
  self,
  text: [u8],
  sheet: Sheet,
  index: Size,
  cells: Cells,
  from: Size,
  edit rows: [u8],
  edit counters: Counters,
) -> Size {
  proved require @marker.suits(known), sheet.version == index, @can_read(text, sheet)
  proved require cells.show(
    marks.matches(@all_keys.printed[index], text[sheet.marks_at..]),
    @doubts(text, sheet),
  )

  claim result <= rows.size and rows[..result] == (old rows)[..from] + @row_for(text, sheet)

  spec earlier = rows[..min(from, rows.size)]
  question_count = @master.questions.size
  var label_size = sheet.marks_at - sheet.start
  if sheet.is_ruled {
    label_size = write_ruled_label(text, sheet, index, from, edit rows)
  } else if label_size <= lanes {
    row.store(row.load(text, sheet.start), edit rows, from)
  } else {
    rows[from..][..label_size].copy_from(label(text, sheet))
  }

  cells_at = from + label_size
  prove rows[..cells_at] == earlier + label_for(text, sheet)
  spec labeled = rows[..cells_at]
  rows[cells_at..][..32].copy_from(cells.bytes)

  answers_at = cells_at + cells.size
  prove rows[..answers_at] == labeled + cells.bytes[..cells.size]
  spec scored = rows[..answers_at]
  @marker.unscramble<known>(index, text[sheet.marks_at..], edit rows[answers_at..], edit counters)

  spec marked = text[sheet.marks_at..][..question_count]
  spec answers = rows[answers_at..][..question_count]
  prove marks.are_marks(marked)
  proof marks.answers_are_unique(@master, @versions[index], marked, answers)
  proof marks.key_counts_right_answers(
    @master,
    @rulings.scheme,
    @versions[index],
    @all_keys.printed[index],
    marked,
    answers,
  )
  prove marks.matches(@all_keys.printed[index], marked)
    == marks.matches(@all_keys.printed[index], text[sheet.marks_at..])
  rows[answers_at + question_count] = '\n'
  prove rows[..answers_at + question_count + 1] == scored + answers + ['\n']
  answers_at + question_count + 1
}

// Writes a row for each sheet that has a version, and returns the size of those rows.
simd fn Reporter.write_rows<known>(
  self,
  text: [u8],
  batch: [Sheet],
  scores: [Size],
  flags: [Bool],
  edit rows: [u8],
  edit counters: Counters,
) -> Size {
  require scores.size == batch.size, flags.size == batch.size, batch.size <= marker.most_counted
  proved require @marker.suits(known), keys.are_scores(scores, @all_keys.printed, text, batch)
  proved require every at, sheet in batch {
    @can_read(text, sheet) and flags[at] == @doubts(text, sheet)
  }

  claim result <= rows.size and rows[..result] == batch.flat_map(sheet => @row_for(text, sheet))

  simd512.enable()
  var end: Size = 0
  for at, sheet in batch {
    invariant end <= rows.size and rows[..end] == batch[..at].flat_map(done => @row_for(text, done))

    index = sheet.version else continue
    cells = @cells[2 * scores[at] + Int(flags[at])]
    end = @write_row<known>(text, sheet, index, cells, end, edit rows, edit counters)
  }

  end
}
