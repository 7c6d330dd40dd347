# Reviews

The three bugs below have since been fixed, and README.md says what holds today. The owner has also settled
points 1 to 4 of the first review, and point 1 and the lone carriage returns of point 2 in the second.

## 2027-01-08, of debbc09

### What was tried
- About 3,400 random sittings, from a file and from a pipe, against a new model that knows the versions
  only from the printed papers. They had 1 to 700 questions, up to 26 options, up to 90,000 lines, odd
  and damaged lines, and every kind of ruling. The five reports, the summary and the exit code all agreed.
- 20 million sheets, with rulings, with credits, and with lone carriage returns: 3 to 6 s each.
- Sheets that were cut short, replaced or added to during a run, a failed write, signals, two runs into one
  folder, links, the same sheets twice, and the program's output as its input.
- Bad rulings, plans that were cut short, and exams whose text looks like the format.

Only the AVX-512 code was run.

### Bugs
Both break rule 10 of NOTES.md, "Every ruling is applied, or the run is refused", and give wrong scores
with exit code 0. Here `plan.json` is from `unscramble make sample/exam.txt plan.json --seed 2027`.

**1. If `--rulings` is given twice, the first file is ignored with no warning.**

    printf 'withdraw,2\n' > questions.csv
    printf 'version,6,eli,2\nversion,7,fay,1\nvoid,8,gus\n' > settled.csv
    unscramble score sample/exam.txt plan.json sample/sheets.csv --out results \
      --rulings questions.csv --rulings settled.csv

- Right: a refusal, with exit code 2, or what the two files give when they're joined: a mean of 9.7 out of
  11, with ana on 11, and `4 rulings applied, 1 sheet void`.
- Seen: a mean of 10.7 out of 12, with ana on 12, and `3 rulings applied, 1 sheet void`. Question 2 still
  counts for everyone. It exits with 0, and standard error is empty. It's the same if the first file doesn't
  exist. If the first file is `results/ruled.csv`, it's replaced, though an input never should be.

**2. If the rulings begin with a comment, and their lines end in a lone carriage return, all are ignored.**

    head -5 sample/sheets.csv > four.csv
    printf '# Board of 8 January\rwithdraw,2\rcredit,1\r' > rulings.csv
    unscramble score sample/exam.txt plan.json four.csv --out results --rulings rulings.csv

- Right: a refusal, as such a file gets when it has no comment, or what it gives with newlines: a mean of
  9.5 out of 11, and `2 rulings applied, 0 sheets void`. README.md expects these line ends among the sheets.
- Seen: a mean of 10.5 out of 12, and `0 rulings applied, 0 sheets void`. It exits with 0, and standard
  error is empty.

### For the owner to decide
Each of these was seen, and may be meant. Those that could do most harm are first.
1. **A blank or a double mark earns nothing on a credited question** (the open question in NOTES.md). With
   `credit,4`, the version 1 sheet `ACBZCBDABDBD` gets 12, but `ACB-CBDABDBD` and `ACB*CBDABDBD` get 11. The
   ticket says "everyone" and "whatever was marked there", and the pass mark is fixed, so a candidate could
   fail for leaving a faulty question blank.
2. **Joining files of rulings can lose one.** NOTES.md says that they can be joined. If the first ends in a
   comment with no final newline, the next one's first ruling becomes part of that comment. Only the
   summary's count shows it.
3. **No sheets at all is a success.** `cat missing.csv | unscramble score … -` prints `0 scored`, replaces
   the earlier reports with empty ones, and exits with 0.
4. **Sheets that are added to the file during a run are left out,** with no notice. README.md doesn't say so.
5. **An input that's a link can be refused.** If `sheets.csv` is a link to a file outside the current folder,
   `--out .` exits with 2 and "access is denied", after advice to edit package.stet. So does a linked exam.
   With `--out results` they're read.
6. **If every question is credited,** one blank is enough for the warning that the plan may be wrong: five
   sheets with a mean of 11.2 out of 12 got it.

These limits are as README.md or NOTES.md gives them, and could still hurt:
- Four sheets scored against a second plan get a mean of 2.5, not 10.5, and exit code 0.
- Voiding a line that ana and ben share leaves ben in no report, with exit code 0. The last ticket accepts this.
- A good rescan that's put on a voided line is voided too.
- `cat results/review.csv | unscramble score … - --out results` replaces that file, even if it held the sheets.
- A plan with no checksum is accepted without its last version. That version's sheets are listed as not scored.

## 2027-01-08, of 4bb12b9

The code is the same as in the review above, so its two bugs are still there. This one looked elsewhere.

### What was tried
- About 2,200 random exams through `make`, `paper` and `score`, against a new model that works from the printed
  papers. They had up to 321 questions and 600 versions, and their keys were corrected after printing. Each was
  scored by the AVX2 code (`stet build --no-avx512`), and again from a pipe that gave a few bytes at a time,
  often on one core. All agreed.
- Rule 9: about 1,500 of those plans were made by builds of six earlier commits, from 91b99d1 on. All were
  accepted, the papers were the same, and their seeds made the same versions again.
- 20,000 versions, 20,000 questions, 5 million rulings, 10 million sheets of one candidate, and 1.3 GB on one
  line. No `score` took over 20 s. `make` took 87 s for 20,000 versions, as README.md says, and 105 s for all
  40,320 orders of a small exam.
- A failure put into reads, writes, syncs, renames and removals, one at a time. None left a mixed set of
  reports, a wrong report or part of a plan.
- Named pipes, closed or partly read standard input, UTF-16, odd arguments and paths, six `make`s at once, and
  sheets that are overwritten in place during a run.

### Bug
**If the file of sheets is overwritten during a run, a sheet that's in both the old and the new file can go
missing, with exit code 0.** This breaks rule 5, "No sheet goes missing". `plan.json` is as in the review above.
Here the second run is waiting for another to finish with the folder:

    printf 'ana,1,ACBBCBDABDBD\nben,2,DBCBBAABDCAA\n' > sheets.csv
    sleep 2 | unscramble score sample/exam.txt plan.json - --out results > /dev/null &
    sleep 0.5
    unscramble score sample/exam.txt plan.json sheets.csv --out results &
    sleep 0.5
    printf 'abe,1,ACBBCBDABDBD\nana,1,ACBBCBDABDBD\nben,2,DBCBBAABDCAA\n' > sheets.csv
    wait $!; echo $?

- Right: the old file's reports, the new file's, or a refusal, as a file that's cut short gets. ben is in both.
- Seen, every time: `2 scored` and `0 not scored`, exit code 0, and nothing on standard error. scores.csv has
  abe and ana, and ben is in no report.

It also happens to a run that's alone, and with a new file of the same size:

    seq -f 'c%08.0f,1,ACBBCBDABDBD' 1 20000000 > sheets.csv
    seq -f 'c%08.0f,1,ACBBCBDABDBD' 2 20000001 > new.csv
    unscramble score sample/exam.txt plan.json sheets.csv --out results &
    sleep 0.3; dd if=new.csv of=sheets.csv bs=4M conv=notrunc; wait $!

- Seen: in three runs of five, `20000000 scored` and exit code 0, with one candidate, such as c04320233, missing
  from scores.csv. The other two each lost two candidates, and reported a repeat that neither file has. `cp` does
  the same if the run is paused meanwhile.

The timing has to be unlucky. A `cp` over a run that was busy reading was refused, and after a `mv` the old
file was scored whole.

### For the owner to decide
Each of these was seen, and may be meant. Those that could do most harm are first.
1. **An option that refers to others can mean something else on each version.** `check` and `make` accept
   `- Iron`, `- Tin`, `- Wood`, `*! Both A and B`. With `--seed 1`, version 2 prints Wood as A, and "Both A and B"
   still earns the mark. Options also move past a fixed one, so one from below `*! All of the above` can be
   printed above it. The setter has to fix them all with `!`, and README.md doesn't say so.
2. **Part of an exam can be lost as a comment.** `check` accepts both of these:
   - `question: a\n* x\n- y\n# Part B\rquestion: b\r* x\r- y\r` has `1 question`. This is like bug 2 above.
   - A question's line `#define N 3`, with its `|` forgotten, is left off the paper. Most such lines are refused.
3. **Two options that look the same can pass `check`.** `* Paris` and `- Paris` do, if the second is followed by
   an empty `|` line, or ends in a no-break space. The paper shows Paris twice, and only one earns the mark.
4. **A new report doesn't take the others' permissions.** After `chmod 600 results/*`, a first run with
   `--rulings` keeps those four private, but makes ruled.csv, with its names and scores, readable by everyone.
