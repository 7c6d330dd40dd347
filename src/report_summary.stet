// The summary that `score` prints.
part of report

// Returns `total / count` to one decimal place, or nothing if there's nothing to divide among.
fn average(total: Int, count: Int) -> Text {
  if count == 0 { return "" }
  tenths = (20 * total + count) / (2 * count)
  "{tenths / 10}.{tenths % 10}"
}

// Unlike `with_noun`, this puts no commas in the number, as the summary's others have none.
fn counted(count: Int, noun: Str) -> Text { "{count} {noun}{if count == 1 { "" } else { "s" }}" }

pub fn Reporter.summary(self, totals: Totals) -> Text {
  mean = ", with a mean of {average(totals.marks_earned, totals.scored)} out of {@rulings.scheme.full_marks()}"
  var lines = "{totals.scored} scored{if totals.scored > 0 { mean } else { "" }}\n"
    + "{totals.flagged} of those flagged, as another version gives at least {@checker.margin} more\n"
    + "{totals.unscored} not scored"
  if totals.repeated > 0 { lines.add("\n{totals.repeated} repeated") }
  if @rulings.file is some(file) {
    void = @rulings.on_sheets.count(ruling => ruling.version is none)
    lines.add("\n{counted(file.count, "ruling")} applied, {counted(void, "sheet")} void")
  }

  lines
}
