# unscramble

An exam board prints several versions of a multiple-choice exam, with the questions and options in
different orders, so that candidates can't copy from each other. `unscramble` makes those versions, and
then puts every answer sheet back in the master's order to score it. The same choices earn the same score
on every version. It also counts how often each option was chosen, and flags the sheets that may carry the
wrong version code, for a person to rule on.

## Scoring the sample exam
Run these commands from the top of the project. First build the program, and check the exam for mistakes.

    stet build -o tmp/unscramble
    tmp/unscramble check sample/exam.txt

Next make four versions, and print the first one's paper. `make` saves each version's order in a *plan*.
**Keep the plan, since sheets can't be scored without it.** Leave out `--seed` for a real exam.

    tmp/unscramble make sample/exam.txt tmp/plan.json --versions 4 --seed 2027
    tmp/unscramble paper sample/exam.txt tmp/plan.json 1 > tmp/version-1.txt

After the exam, a scanner gives a line for each sheet, such as `ana,1,ACBBCBDABDBD`. Score the sample's
seven sheets.

    tmp/unscramble score sample/exam.txt tmp/plan.json sample/sheets.csv --out tmp/results

It prints this summary, and exits with 1, because some sheets need review.

    5 scored, with a mean of 8.6 out of 12
    1 of those flagged, as another version gives at least 6 more
    2 not scored

The scores are in tmp/results/scores.csv, with each sheet's answers in the master's order and letters.

    candidate,version,score,flagged,answers
    ana,1,12,no,ACBBDCDBABDC
    ben,2,12,no,ACBBDCDBABDC
    chloe,3,9,no,ACBADC-BAB*C
    dev,4,9,no,ACBADC-BAB*C
    eli,3,1,yes,BDBDBDCACAAD

The three doubtful sheets are in tmp/results/review.csv.

    line,candidate,version,score,best_version,best_score,reason
    6,eli,3,1,2,11,the version code may be wrong
    7,fay,,,1,11,not scored: no version has this code
    8,gus,,,,,not scored: expected 12 marks but found 4

The program never changes a code by itself. Suppose that the examiners look at the papers, and find that
eli sat version 2, that fay sat version 1, and that gus's line is a bad scan. Write those *rulings* in a
file, each with its sheet's line and candidate, and score the sheets again.

    printf 'version,6,eli,2\nversion,7,fay,1\nvoid,8,gus\n' > tmp/rulings.csv
    tmp/unscramble score sample/exam.txt tmp/plan.json sample/sheets.csv --out tmp/results \
      --rulings tmp/rulings.csv

Now eli and fay each have 11 in scores.csv, nothing is left to review, and it exits with 0.

    6 scored, with a mean of 10.7 out of 12
    0 of those flagged, as another version gives at least 6 more
    0 not scored
    3 rulings applied, 1 sheet void

## What's proved, and what's only tested
The proofs are about the code that the command runs, vector code included. The numbers are those of the
rules in NOTES.md.

**These are proved:**
- **Scores are fair** (1, 3). Under any rulings, the same choices earn the same score on every version. A
  row of scores.csv shows what the candidate chose, and its score is the number of answers that the ruled
  key has as right. A blank or a double mark stays one, and earns nothing.
- **Only a ruling changes a sheet** (4, 11), and only the one on its own line. Any other sheet keeps its
  candidate and code, is scored by no other code, and is flagged exactly when another version gives it at least
  the margin more. A sheet that's given a version shows that code, is scored by it, and is never flagged.
- **No sheet goes missing** (5). Each one that has a version and isn't void gets one row of scores.csv, in
  order. Just the flagged sheets and the unscored lines are listed for review, unless a line is empty, is a
  header or has a ruling, and the counts are exact. Sheets that share a line count as one damaged line.
- **A ruling on a sheet counts as applied only if it fits** (part of 10): its line has that candidate's sheet,
  or is damaged and is being voided. A final check of those rulings passes exactly when they all count so.
- **A credit lowers no score** (12), raises none by more than one, and changes neither full marks nor any
  other question's mark.
- **The search for repeats lists the later of any two scored sheets with one candidate** (7, 8). It lists
  them in line order, with that candidate's first line, takes no two candidates for one, and changes no score.
- **The paper matches the scoring** (2). It has the code that was asked for, that version's questions in
  order, and each passage above its first question. Beside each letter is the option that it's scored as.
- **Sheets are only scored against the versions that the plan lists** (part of 6), in its order, and only if
  it has this exam's fingerprint and any checksum in it is right.
- **Five or more sheets with a mean of 20% or less always count as close to guessing.** A mean of 60% or more
  never does, unless rulings credit a question or make more than half of a question's options right.

One rule is checked on every run, by a check that's proved exact (2). Each version that's made or read has
every question and option once, keeps each passage together, and leaves fixed options in place.

The proofs don't show that the command never crashes or hangs, or that the plan is the one that was printed.

**Everything else is only tested:**
- The proofs of scoring cover one chunk of lines, in memory. Cutting the input into chunks, numbering lines
  across them, adding up their counts, passing them all to the search for repeats and writing the reports
  are only tested.
- Reading exams, plans and rulings, and accepting the good ones, are only tested. So **nothing proves that
  every ruling that you give is applied** (10), or that scoring is given your exam's key and your options.
- Only tests show how `withdraw` and `accept` change the key, that later rulings leave a credit alone, that the
  final check gets each ruling's own result, and that a voided damaged line is the named candidate's.
- Only tests cover options.csv, ruled.csv (4), the order and cells of review.csv, the mean and the exit code.
  They also show that no repeat is listed twice, and that no question or option is printed without its text.
- The warnings and the other refusals are only tested, such as those of an edited exam or plan, or of sheets
  that change (5). Tests show that a warning leaves the scores (8), and that earlier exams still score (9).
- Only tests show that versions differ, and that a printed seed makes the same ones or none.
- Only tests show that a plan or an input is never replaced, that a refusal leaves the earlier reports, and
  that neither a crash nor two runs at once leave a folder with reports from different runs.

## Formats
### The exam
    title: General Science

    question: Which of these is a mammal?
    - Shark
    * Dolphin
    -! None of the above

    passage: Tides are caused mainly by the Moon.
    | Most coasts have two high tides a day.
    question: How many high tides are there in a day?
    - One
    * Two
    end

`*` marks the right option and `-` a wrong one, and a `!` after either makes it stay put. Questions between
`passage:` and `end` stay together. `|` continues a passage, a question or an option, and a line that begins
with `#` is a comment. Once there's a plan, you can still move a `*` to correct the key, but the plan refuses
an exam whose wording, order or `!` marks have changed.

**You must fix, with `!`, whichever options another depends on.** Otherwise "Both A and B" means something
else on each version, and still earns the same mark.

### The sheets
Each line has a candidate, a version code and a mark for each question as it was printed, as in
`chloe,3,CBADA*C-CBBB`. A mark is a capital letter, `-` for a blank or `*` for a double mark. To read
standard input, give `-` as the file.

### The reports
| File | Has a row for | With |
|-|-|-|
| scores.csv | each scored sheet | its score, whether it's flagged, and its answers in the master's order and letters |
| options.csv | each option of each master question, and its blank, double and stray marks | how many scored sheets have it |
| review.csv | each sheet that's flagged or couldn't be scored | its line, the reason, and the version that fits best, if its marks could be read |
| repeats.csv | each repeat | its line, its candidate, and the line of that candidate's first scored sheet |
| ruled.csv | each sheet that has a ruling | its line, candidate and scanned code, and its ruled code and score, or `void` |

A *stray* mark is a letter that its question doesn't have. It shows as `?`, and earns nothing unless the
question is credited.

A sheet is *flagged* if another version's key gives it at least 1.5 × √questions more marks (15 out of 100),
or `--margin N` more. It's still scored by the code that it carries. A flag is only evidence: pure guesses
sometimes earn one, and a weak sheet with a wrong code may not.

A *repeat* is a scored sheet whose candidate is, byte for byte, that of an earlier scored sheet, whatever its
code and marks, as when a jammed batch is fed again. Repeats are still scored and counted, since a person
must choose which sheet stands, and the summary gains a line such as `2 repeated`. `--allow-repeats` skips
the search, and leaves no repeats.csv in the folder.

### The rulings
Rulings are one to a line, in any order. Empty lines and those that begin with `#` are skipped. Questions go
by the master's numbers and letters, and sheets by their line and candidate, exactly as review.csv would show
them, even if that's with no candidate (`void,8,`). A run without `--rulings` leaves no ruled.csv.

| Ruling | Means |
|-|-|
| `withdraw,7` | Question 7 earns nobody a mark, and full marks fall by one. Its `right` is `withdrawn` in options.csv. |
| `credit,7` | Any letter earns question 7's mark, even a stray one, and full marks stay as they are. A blank or a double mark still earns nothing. In options.csv, `right` is `no` for those, and `credited` for the rest. |
| `accept,4,A` | Option A earns question 4's mark too. A question may have several. |
| `version,6,eli,2` | eli's sheet on line 6 is scored and counted as version 2. It's never flagged, so ruling its own code clears a flag. |
| `void,8,gus` | gus's line 8, which may be damaged, is left out of the counts and of every report but ruled.csv. |

After a credit, a candidate who left the question blank is a mark behind one who guessed, and **only
`withdraw` puts them level.** Either way, the answers are still shown and counted as they were given.

Every score, flag and best version goes by the ruled key, and the default margin counts only the questions
that aren't withdrawn. Repeats are sought after the rulings, so voiding either of two scans settles one.

`score` refuses the run, and names the ruling's line, if a ruling:
- has any other form, or names a question, option or version that doesn't exist
- names a line that's empty, a header, past the end or another candidate's
- gives a version to a damaged line
- accepts an option that's already right, or withdraws the last remaining question
- is the second for one sheet, or for one question, unless both accept options

### Exit codes
The exit code is 1 if any sheet needs review or is a repeat, or if the scores are close to guessing. Rulings
alone don't make it 1. It's 2 if a command failed or was refused, as it is if an option is given twice or
the input has only empty lines and headers. A run that's refused leaves the earlier reports as they were.

## Limits
### Exams
- `check` and `make` refuse a question with two options of exactly the same text (`Co` and `CO` differ).
  `paper` and `score` accept one, as it may be printed already, and then only the option with the `*` is right
  unless a ruling says otherwise.
- Two options that only look the same pass `check`, as when one ends in a no-break space or an empty `|` line.
- A line such as `#define N 3`, whose `|` was forgotten, is taken for a comment and left off the paper.
- `check` and `make` refuse, and name, any line with something other than carriage returns after a carriage
  return, even a comment. `paper` and `score` still read it as one line, as it was printed.
- An option *names* each option whose master letter is in its text, as a capital with no letter or digit
  beside it. If it names two or more, and any of those has no `!`, then `check` and `make` warn on standard
  error with its first line, and carry on. So "Vitamins A and D" may be warned of, and "All of the above" and
  "Only A" never are.

### Plans
- **A second plan of the same exam is accepted,** since a sheet doesn't say which plan its paper came from.
  With one from `--seed 1`, the sample's mean falls from 8.6 to 2.6, and no sheet is flagged. So keep one plan
  for each exam, and before you score, compare what `paper` prints with a paper that was handed out.
- `score` warns on standard error if the scores are *close to guessing*, as they are then, and still writes
  its reports and summary. That takes at least five scored sheets, whose exact mean is less than a fifth of the
  way from the guessing score to full marks (under 5.0 for the sample). A weak class can set it off, and a few
  sheets from another plan won't. The guessing score adds up each question's right options divided by its
  options, with nothing for a withdrawn question and a whole mark for a credited one.
- To make a plan again, give `--seed` the whole seed that `make` printed, such as `2027-867f2f6c`. It's refused
  if the exam or its key has changed, so put the `*` back, make the plan, and correct the key again. A bare
  number, as in the plan's file, has no such check, and usually makes other versions once a `*` has moved.
- `paper` and `score` refuse a plan that has been changed, as when two versions were swapped. Its checksum
  isn't a signature, though, so someone who works it out again can change the plan.
- A plan from an earlier release has no checksum, so each of its versions has to be among the 16 or so that its
  seed draws for that code. That may miss a change if the exam has very few orders, and doesn't notice if the
  last versions were removed.

### Sheets
- Sheets share a line if files were joined with no final newline, or if lines end in a lone carriage return. A
  line with four or more commas is listed and counted once, under its first candidate, as
  `not scored: this line may hold several sheets`. Look at the line itself to see who else is on it.
- `score` refuses the run if the file of sheets is written to before it has all been read, even as `< FILE`.
  To save new sheets safely, move another file into its place, and the old one is still scored whole.
- It goes by the file's size and the time that it was last modified, so it can't notice:
  - a change to a file that's piped in, as by `cat FILE |`, or a pipe that's cut short
  - a change that keeps the size and puts the time back, as `touch -r` does, and `cp -p` may
  - a change that keeps the size, within one tick of the disk's clock of the one before (a few milliseconds,
    or 2 s on FAT)
  - a write that keeps the size, and is made through a memory mapping or had begun before the file was opened
  - a change from another machine that a network disk hasn't reported yet
  - that a file was only partly saved, if its writer adds nothing until it has all been read

### Rulings
- **Add rescans at the end of the sheets.** A ruling knows a sheet only by its line and candidate, so a rescan
  in the old sheet's place would get the old sheet's ruling.
- Voiding a line that may hold several sheets voids them all, so rescan those first.
- Several files of rulings have to be joined into one. **End each in a newline,** or the next file's first
  ruling may be lost in a last comment.
- `score` refuses, and names, any line with something other than carriage returns after a carriage return,
  even a comment.

### Files
- A report keeps the permissions of the one that it replaces, but a first ruled.csv doesn't take the other
  reports', so it may be readable by everyone when they're private.
- With `--out .`, an input that's a link to a file outside the current folder is refused with "access is
  denied", so choose another folder for the reports.

## Speed
These times are all from one machine, with four cores and AVX-512, and a slow disk adds to them. They're for
a national sitting: 20 million sheets of 120 questions in eight versions, which are 2.7 GB in the system's
cache and give 2.8 GB of reports. `slow/national.py FOLDER PROGRAM` makes that sitting and times it, and also
takes `--allow-repeats`, `--rulings=rulings.csv` or `--rulings=credits.csv`.

| Run | Time | Memory |
|-|-|-|
| From a file | 2.6 s | 570 MB |
| Through a pipe | 3.0 s | 570 MB |
| If half of the sheets are repeats | 4.3 s | 1.3 GB |
| With `--allow-repeats` | 1.6 s, or 1.7 s with only AVX2 | 10 MB |
| With rulings on 200,000 sheets and four questions | 2.8 s, or 3.6 s through a pipe | 600 MB |
| With those rulings and `--allow-repeats` | 1.7 s | 55 MB |

The memory is for finding repeats. Each scored sheet takes about 19 bytes besides its candidate, which has ten
there, and each repeat about 70 more. Crediting two questions adds about 1.5 s of processor time, which the
cores share, and accepting two options adds about 1 s.

`make` compares each version with all the earlier ones. With 120 questions, 2,000 versions take about 1.4 s,
and 20,000 take about 70 s. Reading a plan of 2,000 versions takes 0.5 s more if it has no checksum.

## Finding your way in the code
src/main.stet is the command line. `score` runs from scoring.stet, where pieces.stet shares the input among
the cores, and report.stet takes each piece through sheets.stet, ruled.stet, keys.stet and marker.stet. Those
work on 64 marks at a time, and marker.stet puts them back in order with byte shuffles and lookups. What's
proved of scoring is stated in src/report_rules.stet.

The tests in src/commands/ run each command on a simulated machine, and one fills in sheets from the printed
papers alone. Others compare the reports with those of a plain version (src/plain.tests). The scripts in test/
run the built program, and test/large.py compares a million sheets with an independent model. To run
everything, use `stet prove --thorough` and then `stet test --thorough --scripts`.
