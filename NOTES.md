# Notes

## Open questions
None.

## Rules that must always hold
1. The same chosen answers earn exactly the same score on every version, under any rulings.
2. Every version has each question and each option exactly once. Questions that share a passage stay
   together, and options that must stay put do.
3. A blank or a double mark never becomes an answer, and never earns a mark, even on a credited
   question.
4. A suspected wrong version code is flagged for review, and never changed automatically. Only a
   ruling changes a sheet's code or voids it, and ruled.csv lists each such sheet.
5. No sheet goes missing: each is scored, listed for review with the reason, or voided by a ruling,
   or else the run is refused.
6. Sheets are never scored against an order other than the one that was printed.
7. Every repeat is listed, however far apart its sheets are, from a file or a pipe, unless
   `--allow-repeats` is given. Two different candidates are never taken for one.
8. Neither a warning nor a repeat changes or removes anyone's score.
9. An exam and plan that an earlier release could print and score still can be.
10. Every ruling is applied, or the run is refused and the earlier reports stay as they were.
11. A ruling on a sheet changes no other sheet's score.
12. A credit never lowers anyone's score, and changes no other question's mark.

## Other rules
- A question has from 2 to 26 options, since a sheet names each by a letter. It has one right
  option, unless a ruling accepts more, credits it or withdraws it, and earns one mark or nothing.
- A credited question is one of those that remain, so all the others may be withdrawn. Every question
  may be credited. The guessing score is then full marks, so any lower mean gets the warning.
- Options' texts are compared as they're read: with their `|` lines, and without the spaces around
  them or any `!`. Only the first option that repeats a text is named, once the exam has no other
  mistake. `make` refuses such an exam even with a seed that an earlier release printed for it.
- The first line with text after a carriage return is named before any other mistake in an exam, and
  `make` refuses it even with a seed that was printed for it. Among rulings, such a line takes its turn
  with the other wrong ones, and only a comment may end in several returns.
- An option may name itself, and names by its `|` lines too. A letter or a decimal digit of any script
  keeps a capital beside it from being a name, so `Aé` and `A和B` name nothing, and `A²` names A. Each
  option that needs it gets its own warning, once the exam has no mistake.
- A passage's questions change places among themselves, so one mustn't refer to "the previous question".
- A sheet doesn't say which plan its paper came from, so rule 6 rests on the user giving `score` the
  plan that was printed. `score` warns, and exits with 1, if at least five sheets are scored and their
  exact mean is less than a fifth of the way from the guessing score to full marks. Flagged sheets and
  repeats count towards both.
- Version codes count from 1, and may have leading zeros. A sheet with any other code, or with none,
  isn't scored or in the option counts, unless a ruling gives it a version. A flagged sheet is in
  them, by the code it carries.
- A line of sheets with the wrong number of marks, an unknown mark, no candidate, a quote or a
  control character isn't scored. The other lines still are.
- Empty lines, and the header `candidate,version,answers`, are skipped anywhere among the sheets. The
  header may be in any case.
- Sheets that changed are refused for that, even if there now seem to be none. Input with no sheets is
  refused for that, and not for the rulings that find no line in it. A line of spaces is a damaged sheet.
- The sheets count as changed if their file's size or modification time has, even if the bytes are
  the same, as after `touch`. Renaming or removing the file, or changing its permissions, is no change.
- A repeat is a scored sheet whose candidate is, byte for byte, that of an earlier scored sheet. A
  byte order mark at the start of a line isn't part of its candidate. A repeat is scored and counted,
  is listed in repeats.csv, and makes the exit code 1. It isn't flagged or put in review.csv for that.
- If several versions fit a sheet equally well, review.csv names the lowest code.
- The default margin is rounded up, and is never more than the number of questions that remain.
- No two versions are the same, so `make` refuses to make more than the exam has orders. It prefers
  versions whose keys differ, and warns if two are too alike for a mix-up ever to be flagged.
- With the same seed, asking for more versions leaves the first ones as they were.
- `make` never replaces an existing file. `score` replaces the five reports in its folder, unless
  one of them, or its draft, is an input, as the rulings are. That covers `< FILE`, but not a file
  that another program pipes in. If it's interrupted, scores.csv is there only if all of that run's
  reports are.
- `--allow-repeats` removes an earlier run's repeats.csv, so it too refuses an input of that name. A
  run without `--rulings` does the same with ruled.csv.
- A ruling's words are in lower case and its letter is a capital, and spaces are never ignored. Its
  numbers may have leading zeros, and the reports give a ruled code without them. Any line of the
  rulings may begin with a byte order mark, so that files can be joined.
- A damaged line that review.csv shows with no candidate is voided with none, as in `void,8,`.
- A refusal names one ruling: the first in its file that's wrong whatever the sheets are, or else the
  first that doesn't fit its line of the sheets. Of two that clash, it's the later.
- A file with no rulings in it still gives a ruled.csv, and `0 rulings applied, 0 sheets void`.
