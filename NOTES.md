# Notes

## Open questions
- **When is a version code suspect?** The spec doesn't say. A sheet is flagged if another version's
  key gives it at least 1.5 × √questions more marks. That's a judgment, so `--margin` changes it.
- **May a passage's questions change places among themselves?** The spec only says that they stay
  together, so they do change places. A question mustn't refer to "the previous question".
- **Are there weights, negative marks or several right options?** The spec names none. Each question
  has one right option and earns one mark or nothing.

## Rules that must always hold
1. The same chosen answers earn exactly the same score on every version.
2. Every version has each question and each option exactly once. Questions that share a passage stay
   together, and options that must stay put do.
3. A blank or a double mark never becomes an answer, and never earns a mark.
4. A suspected wrong version code is flagged for review, and never changed. A sheet is only ever
   scored by the code that it carries.
5. No sheet goes missing: each is either scored or listed for review, with the reason.
6. Sheets are never scored against an order other than the one that was printed.
