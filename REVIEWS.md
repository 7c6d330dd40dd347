# Reviews

## 2027-01-08, of debbc09

### What was tried
- About 3,400 random sittings, from a file and from a pipe, against a new model that knows the versions
  only from the printed papers. They had 1 to 700 questions, up to 26 options, up to 90,000 lines, odd
  and damaged lines, and every kind of ruling. The five reports, the summary and the exit code all agreed.
- 20 million sheets, with rulings, with credits, and with lone carriage returns: 3 to 6 s each.
- Sheets that were cut short, replaced or added to during a run, a failed write, signals, two runs into one
  folder, links, the same sheets twice, and the program's output as its input.
- Bad rulings, plans that were cut short, and exams whose text looks like the format.

Only the AVX-512 code was run.

### Bugs
Both break rule 10 of NOTES.md, "Every ruling is applied, or the run is refused", and give wrong scores
with exit code 0. Here `plan.json` is from `unscramble make sample/exam.txt plan.json --seed 2027`.

**1. If `--rulings` is given twice, the first file is ignored with no warning.**

    printf 'withdraw,2\n' > questions.csv
    printf 'version,6,eli,2\nversion,7,fay,1\nvoid,8,gus\n' > settled.csv
    unscramble score sample/exam.txt plan.json sample/sheets.csv --out results \
      --rulings questions.csv --rulings settled.csv

- Right: a refusal, with exit code 2, or what the two files give when they're joined: a mean of 9.7 out of
  11, with ana on 11, and `4 rulings applied, 1 sheet void`.
- Seen: a mean of 10.7 out of 12, with ana on 12, and `3 rulings applied, 1 sheet void`. Question 2 still
  counts for everyone. It exits with 0, and standard error is empty. It's the same if the first file doesn't
  exist. If the first file is `results/ruled.csv`, it's replaced, though an input never should be.

**2. If the rulings begin with a comment, and their lines end in a lone carriage return, all are ignored.**

    head -5 sample/sheets.csv > four.csv
    printf '# Board of 8 January\rwithdraw,2\rcredit,1\r' > rulings.csv
    unscramble score sample/exam.txt plan.json four.csv --out results --rulings rulings.csv

- Right: a refusal, as such a file gets when it has no comment, or what it gives with newlines: a mean of
  9.5 out of 11, and `2 rulings applied, 0 sheets void`. README.md expects these line ends among the sheets.
- Seen: a mean of 10.5 out of 12, and `0 rulings applied, 0 sheets void`. It exits with 0, and standard
  error is empty.

### For the owner to decide
Each of these was seen, and may be meant. Those that could do most harm are first.
1. **A blank or a double mark earns nothing on a credited question** (the open question in NOTES.md). With
   `credit,4`, the version 1 sheet `ACBZCBDABDBD` gets 12, but `ACB-CBDABDBD` and `ACB*CBDABDBD` get 11. The
   ticket says "everyone" and "whatever was marked there", and the pass mark is fixed, so a candidate could
   fail for leaving a faulty question blank.
2. **Joining files of rulings can lose one.** NOTES.md says that they can be joined. If the first ends in a
   comment with no final newline, the next one's first ruling becomes part of that comment. Only the
   summary's count shows it.
3. **No sheets at all is a success.** `cat missing.csv | unscramble score … -` prints `0 scored`, replaces
   the earlier reports with empty ones, and exits with 0.
4. **Sheets that are added to the file during a run are left out,** with no notice. README.md doesn't say so.
5. **An input that's a link can be refused.** If `sheets.csv` is a link to a file outside the current folder,
   `--out .` exits with 2 and "access is denied", after advice to edit package.stet. So does a linked exam.
   With `--out results` they're read.
6. **If every question is credited,** one blank is enough for the warning that the plan may be wrong: five
   sheets with a mean of 11.2 out of 12 got it.

These limits are as README.md or NOTES.md gives them, and could still hurt:
- Four sheets scored against a second plan get a mean of 2.5, not 10.5, and exit code 0.
- Voiding a line that ana and ben share leaves ben in no report, with exit code 0. The last ticket accepts this.
- A good rescan that's put on a voided line is voided too.
- `cat results/review.csv | unscramble score … - --out results` replaces that file, even if it held the sheets.
- A plan with no checksum is accepted without its last version. That version's sheets are listed as not scored.
