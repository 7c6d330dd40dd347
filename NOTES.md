# Notes

## Open questions
- **Should a sheet say which plan its paper came from?** It has only a version code, so rule 6 rests
  on the user giving `score` the plan that was printed. An edited plan is refused, but a second plan of
  the same exam can't be. That would take a new field on the sheets, or codes that differ by plan.
- **Should a bare number still be a seed?** It can't be checked as a printed seed is, so after a key
  correction it's a way to make that second plan by mistake. Refusing it would end seeds that people
  choose, and those that earlier releases printed.
- **Should a repeated candidate be listed for review?** Sheets that are scanned twice are scored and
  counted twice, with no warning. Finding them would take memory for every candidate.
- **Should sheets that share a line be told apart?** That happens if lines end in a lone CR, or a file
  with no final newline is joined to another. The line is listed for review and counted once, under
  its first candidate, so the others are named in no report.
- **Should an exam be refused if two of a question's options have the same text?** They're taken as
  different options, so if one is right, a candidate who picks the other earns nothing.
- **When is a version code suspect?** The spec doesn't say. A sheet is flagged if another version's
  key gives it at least 1.5 × √questions more marks. That's a judgment, so `--margin` changes it.
- **May a passage's questions change places among themselves?** The spec only says that they stay
  together, so they do change places. A question mustn't refer to "the previous question".
- **Are there weights, negative marks or several right options?** The spec names none. Each question
  has one right option and earns one mark or nothing.

## Rules that must always hold
1. The same chosen answers earn exactly the same score on every version.
2. Every version has each question and each option exactly once. Questions that share a passage stay
   together, and options that must stay put do.
3. A blank or a double mark never becomes an answer, and never earns a mark.
4. A suspected wrong version code is flagged for review, and never changed. A sheet is only ever
   scored by the code that it carries.
5. No sheet goes missing: each is either scored or listed for review, with the reason.
6. Sheets are never scored against an order other than the one that was printed.

## Other rules
- A question has from 2 to 26 options, since a sheet names each by a letter.
- Version codes count from 1, and may have leading zeros. A sheet with any other code, or with none,
  isn't scored, and isn't in the option counts. A flagged sheet is in them, by the code it carries.
- A line of sheets with the wrong number of marks, an unknown mark, no candidate, a quote or a
  control character isn't scored. The other lines still are.
- Empty lines, and the header `candidate,version,answers`, are skipped anywhere among the sheets. The
  header may be in any case, but with exactly seven questions, `ANSWERS` reads as seven marks, so that
  line is listed as a sheet with an unknown code.
- Candidates are only labels. Two sheets with the same one are both scored, and neither is flagged
  for that.
- If several versions fit a sheet equally well, review.csv names the lowest code.
- The default margin is rounded up, and is never more than the number of questions.
- No two versions are the same, so `make` refuses to make more than the exam has orders. It prefers
  versions whose keys differ, and warns if two are too alike for a mix-up ever to be flagged.
- With the same seed, asking for more versions leaves the first ones as they were.
- `make` never replaces an existing file. `score` replaces the three reports in its folder, unless
  one of them, or its draft, is an input. That covers `< FILE`, but not a file that another program
  pipes in. If it's interrupted, scores.csv is there only if all three are.
