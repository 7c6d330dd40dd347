# Notes

## Open questions
None.

## Rules that must always hold
1. The same chosen answers earn exactly the same score on every version, under any rulings.
2. Every version has each question and each option exactly once. Questions that share a passage stay
   together, and options that must stay put do.
3. A blank or a double mark never becomes an answer, and never earns a mark, even on a credited
   question.
4. A suspected wrong version code is flagged for review, and never changed automatically. Only a
   ruling changes a sheet's code or voids it, and ruled.csv lists each such sheet.
5. No sheet goes missing: each is scored, listed for review with the reason, or voided by a ruling,
   or else the run is refused.
6. Sheets are never scored against an order other than the one that was printed. This rests on the
   user giving `score` the plan that was printed.
7. Every repeat is listed, however far apart its sheets are, from a file or a pipe, unless
   `--allow-repeats` is given. Two different candidates are never taken for one.
8. Neither a warning nor a repeat changes or removes anyone's score.
9. An exam and plan that an earlier release could print and score still can be.
10. Every ruling is applied, or the run is refused and the earlier reports stay as they were.
11. A ruling on a sheet changes no other sheet's score.
12. A credit never lowers anyone's score, and changes no other question's mark.

## Other rules
These are the ones that neither SPEC.md nor README.md gives.

### Exams
- A question has from 2 to 26 options, since a sheet names each by a letter. It has one right
  option, unless a ruling accepts more, credits it or withdraws it, and earns one mark or nothing.
- A passage's questions change places among themselves, so one mustn't refer to "the previous question".
- Options' texts are compared as they're read: with their `|` lines, and without the spaces around
  them or any `!`.
- An option may name itself, and names by its `|` lines too. A letter or a decimal digit of any script
  keeps a capital beside it from being a name, so `Aé` and `A和B` name nothing, and `A²` names A.
- `check` and `make` name one mistake: the first line with text after a carriage return, or else a
  mistake in the exam's form, or else the first option that repeats a text. `make` does so even with a
  seed that an earlier release printed for that exam. Only an exam with no mistake gets warnings, one
  for each option that needs it.

### Versions
- No two versions are the same, so `make` refuses to make more than the exam has orders. It prefers
  versions whose keys differ, and warns if two are too alike for a mix-up ever to be flagged.
- With the same seed, asking for more versions leaves the first ones as they were.
- `make` never replaces an existing file.

### Sheets
- Version codes count from 1, and may have leading zeros. A sheet with any other code, or with none,
  isn't scored or in the option counts, unless a ruling gives it a version.
- A line with the wrong number of marks, an unknown mark, no candidate, a quote or a control character
  is damaged, and so is a line of spaces. It isn't scored, and the other lines still are.
- Empty lines, and the header `candidate,version,answers` in any case, are skipped anywhere among the
  sheets.
- Any line of the sheets or of the rulings may begin with a byte order mark, so that files can be joined.
  It's no part of a candidate.
- `touch` counts as a change to the sheets, though their bytes are the same. Renaming or removing their
  file, or changing its permissions, doesn't.

### Rulings
- A ruling's words are in lower case and its letter is a capital, and spaces are never ignored. Its
  numbers may have leading zeros, and the reports give a ruled code without them. Only a comment may end
  in several carriage returns.
- A credited question is one of those that remain, so all the others may be withdrawn. Every question
  may be credited. The guessing score is then full marks, so any lower mean gets the warning.
- A file with no rulings in it still gives a ruled.csv, and `0 rulings applied, 0 sheets void`.

### Reports and refusals
- Flagged sheets and repeats count like any other scored sheet, in options.csv, the mean and the guessing
  warning. Being a repeat doesn't flag a sheet or put it in review.csv.
- If several versions fit a sheet equally well, review.csv names the lowest code.
- The default margin is rounded up, and is never more than the number of questions that remain.
- `score` replaces or removes all five reports in its folder, so it refuses to run if any of them, or its
  draft, is an input, even one that this run wouldn't write. That covers the rulings and `< FILE`, but not
  a file that another program pipes in.
- If `score` is interrupted, scores.csv is there only if all of that run's reports are.
- Of these reasons to refuse a run, `score` gives the first that applies: a ruling that's wrong whatever
  the sheets are, sheets that changed, no sheets, and a ruling that doesn't fit its line of the sheets. It
  names the first such ruling in the file, and of two that clash, the later.
