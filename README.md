# unscramble

Makes shuffled versions of a multiple-choice exam, and maps every answer sheet back to the master
order to score it. It reports the scores, how often each option was chosen, and the sheets that may
carry the wrong version code.

    stet build -o tmp/unscramble

    tmp/unscramble check sample/exam.txt
    tmp/unscramble make sample/exam.txt tmp/plan.json --versions 4 --seed 2027
    tmp/unscramble paper sample/exam.txt tmp/plan.json 1 > tmp/version-1.txt
    tmp/unscramble score sample/exam.txt tmp/plan.json sample/sheets.csv --out tmp/results

The last command prints:

    5 scored, with a mean of 8.6 out of 12
    1 of those flagged, as another version gives at least 6 more
    2 not scored

Leave out `--seed` for a real exam. The *plan* records each version's order, so keep it: sheets
can't be scored without it. The exit code is 1 if any sheet needs review or is a repeat, or if the
scores are close to guessing. It's 2 if a command failed or was refused, as it is if an option is given
twice. So several files of rulings have to be joined into one.

## The exam
    title: General Science

    question: Which of these is a mammal?
    - Shark
    * Dolphin
    -! None of the above

    passage: Tides are caused mainly by the Moon.
    | Most coasts have two high tides a day.
    question: How many high tides are there in a day?
    - One
    * Two
    end

`*` marks the right option and `-` a wrong one, and a `!` after either makes it stay put. Questions
between `passage:` and `end` stay together. `|` continues a passage, a question or an option, and a
line that begins with `#` is a comment. Once there's a plan, you can still move a `*` to correct the
key, but the plan refuses an exam whose wording, order or `!` marks have changed.

`check` and `make` refuse a question with two options of exactly the same text (`Co` and `CO` differ).
`paper` and `score` accept one, as it may be printed already. Only the option with the `*` earns a mark,
unless a ruling accepts the other or credits the question.

`check` and `make` also refuse an exam in which any line, even a comment, has something other than carriage
returns after a carriage return, as when lines end in a lone one. They name that line. `paper` and `score`
still read it as one line, as it was printed.

**You must fix, with `!`, whichever options another depends on.** Otherwise "Both A and B" means something
else on each version, and still earns the same mark. An option *names* each of its question's options whose
master letter is in its text, as a capital with no letter or digit beside it. If it names two or more, and
any of those has no `!`, then `check` and `make` warn on standard error, with the line where it begins, and
carry on. They know nothing of what the words mean: "Vitamins A and D" may be warned of, and "All of the
above" and "Only A" never are.

## The plan
`paper` and `score` refuse a plan that has been changed since `make` wrote it, as when two versions
have been swapped. There are limits to what they can tell:
- **A second plan of the same exam is accepted.** A sheet has only a version code, so nothing in the
  inputs says which plan its paper came from. With `--seed 1` in place of the plan above, the sample's
  mean falls from 8.6 to 2.6, and no sheet is flagged. So keep one plan for each exam, and before you
  score, compare what `paper` prints with a paper that was handed out.
- **`score` warns if the scores are close to guessing,** as they are then. The *guessing score* is the
  sum, over the questions, of 1 divided by the number of options. If at least five sheets are scored, and
  their exact mean is less than a fifth of the way from that to full marks (under 5.0 for the sample),
  it warns on standard error and exits with 1. It still writes the reports and prints the summary. A
  weak class can set it off, and a few sheets from another plan won't.
- **To make a plan again, give `--seed` the whole seed that `make` printed,** such as `2027-867f2f6c`.
  The versions depend on the key too, so `make` refuses that seed if the exam or its key has changed.
  Put the `*` back, make the plan, and correct the key again. A bare number, such as the one in the
  plan's file, has no such check, and usually makes other versions once a `*` has moved.
- The plan's checksum catches mistakes, and isn't a signature. Someone who works it out again can
  change the plan.
- A plan from an earlier release has no checksum. Each of its versions has to be among the 16 or so
  that its seed draws for that code, which may miss a change if the exam has very few possible orders,
  and doesn't notice if the last versions were removed. Drawing them again adds about 0.3 s for 2,000
  versions of 120 questions.

## The sheets
Each line has a candidate, a version code and a mark for each question as it was printed, as in
`chloe,3,CBADA*C-CBBB`. A mark is a capital letter, `-` for a blank or `*` for a double mark. To read
standard input, give `-` as the file. If the input is empty, or has only empty lines and headers, `score`
says that there are no sheets, exits with 2, and leaves the earlier reports as they were.

Sheets share a line if files were joined with no final newline, or if lines end in a lone carriage
return. A line with four or more commas is listed as `not scored: this line may hold several sheets`.
It's still one row, under its first candidate, and is counted once. So look at the line itself to see
who else is on it.

**If the file of sheets is written to** after `score` opens it and before it has all been read, `score` says
that the sheets changed, exits with 2, and leaves the earlier reports as they were. That goes for `< FILE` too.
If another file is moved into its place, the old one is still scored whole, so that's the safe way to save new
sheets. `score` goes by the file's size and the time that it was last modified, so **it can't notice:**
- a change to a file that another program pipes in, as by `cat FILE |`, or a pipe that's cut short
- a change that keeps the size and puts the time back, as `touch -r` does, and `cp -p` may
- a change that keeps the size and comes within one tick of the disk's clock of the change before it. That's a
  few milliseconds, or 2 s on FAT
- a write that keeps the size, and is made through a memory mapping or had begun before the file was opened
- a change from another machine that a network disk hasn't reported yet
- that a file was only partly saved, if its writer adds nothing until it has all been read

## The reports
| File | Has a row for | With |
|-|-|-|
| scores.csv | each scored sheet | its score, whether it's flagged, and its answers in the master's order and letters |
| options.csv | each option of each master question, and its blank, double and stray marks | how many scored sheets have it |
| review.csv | each sheet that's flagged or couldn't be scored | its line, the reason, and the version that fits best, if its marks could be read |
| repeats.csv | each repeat | its line, its candidate, and the line of that candidate's first scored sheet |
| ruled.csv | each sheet that has a ruling | its line, candidate and scanned code, and its ruled code and score, or `void` |

A *stray* mark is a letter that its question doesn't have. It shows as `?`, and earns nothing
unless the question is credited.

A sheet is flagged if another version's key gives it at least 1.5 × √questions more marks (15 out of
100), or `--margin N` more. It's still scored by the code that it carries. To change or confirm a code,
give a ruling. A flag is only evidence: pure guesses sometimes earn one, and a weak sheet with a wrong
code may not.

A *repeat* is a scored sheet whose candidate is, byte for byte, that of an earlier scored sheet, as when
a jammed batch is fed again. Codes and marks needn't match. Repeats are still scored and counted, since a
person must choose which sheet stands. If there are any, the summary ends with a line such as
`2 repeated`. `--allow-repeats` skips the search, and leaves no repeats.csv in the folder.

## The rulings
`score --rulings FILE` applies the examiners' rulings. They're one to a line, in any order, and empty
lines and those that begin with `#` are skipped. **Joining files of rulings can lose one, unless each file
ends in a newline,** since the next file's first line would become part of a last comment.

| Ruling | Means |
|-|-|
| `withdraw,7` | Question 7 earns nobody a mark, and full marks fall by one. Its answers are still shown and counted, and its `right` is `withdrawn` in options.csv. |
| `credit,7` | Any letter earns question 7's mark, even a stray one, and full marks stay as they are. **A blank or a double mark still earns nothing.** Its answers are still shown and counted as they were given. In options.csv, `right` is `credited` for its options and stray marks, and `no` for its blank and double marks. |
| `accept,4,A` | Option A earns question 4's mark too. A question may have several. |
| `version,6,eli,2` | eli's sheet on line 6 is scored and counted as version 2, whatever code it carries. It's never flagged, so ruling its own code clears a flag. |
| `void,8,gus` | gus's line 8, which may be damaged, is left out of the counts and of every report but ruled.csv. |

After a credit, a candidate who left the question blank is a mark behind one who guessed. **`withdraw` is the
ruling that puts those who left a question blank level with the rest.**

Questions go by the master's numbers and letters. Every score, flag and best version goes by the ruled
key. The default margin and the guessing score count only the questions that aren't withdrawn. A guess at
one is worth its right options divided by its options, or a whole mark if it's credited. Repeats are sought
among the sheets that are scored after the rulings, so voiding either of two scans settles a repeat.

Sheets go by their line and candidate, exactly as review.csv would show them, even if that's with no
candidate (`void,8,`). **A ruling knows a sheet only by its line and candidate, so add rescans at the end
of the sheets.** A rescan that's put in the old sheet's place would get the old sheet's ruling. Voiding a
line that may hold several sheets voids them all, under the first candidate's name, so rescan those first.

The summary ends with a line such as `3 rulings applied, 1 sheet void`, and rulings alone don't make the
exit code 1. A run without `--rulings` leaves no ruled.csv in the folder.

`score` exits with 2, names the ruling's line, and leaves the earlier reports as they were, if a ruling:
- has any other form, or names a question, option or version that doesn't exist
- names a line that's empty, a header, past the end or another candidate's
- gives a version to a damaged line
- accepts an option that's already right, or withdraws the last remaining question
- is the second for one sheet, or for one question, unless both accept options

It does the same if any line, even a comment, has something other than carriage returns after a carriage
return.

## Speed
A sheet is taken 64 marks at a time. Byte shuffles put its questions back in order, and lookups put
the options back, straight into its row of scores.csv (src/marker.stet). Other versions' keys are
only tried on sheets whose score leaves room for a flag. Every core reads its own pieces of a file,
and scores.csv is synced as it grows.

On four cores with AVX-512, 20 million sheets of 120 questions in eight versions (2.7 GB, in the
system's cache) take about 1.5 s and 590 MB of memory, or 2.4 s through a pipe. The memory is for finding
repeats: each scored sheet takes about 19 bytes besides its candidate, which has ten there, and each
repeat about 70 more. So if half of those sheets are repeats, it takes about 2.5 s and 1.3 GB.

With `--allow-repeats`, that sitting takes about 0.9 s and 10 MB, which is about as long as the system
takes to write the 2.8 GB of reports. With only AVX2 that's about 1.1 s. A slow disk adds to all these
times. `slow/national.py FOLDER PROGRAM` makes the sitting and times it.

With rulings on 200,000 of its sheets and four of its questions, the sitting takes about 3.6 s, from a
file or a pipe, and 40 MB more. That's on a slower machine, where it takes 3.0 s without them. With
`--allow-repeats` it's 2.4 s there, against 1.6 s. To time it, give the script `--rulings=rulings.csv`.
A ruling on a sheet needs its line's number, so the cores then take turns to read the file.
Crediting two questions (`--rulings=credits.csv`) adds about 1.5 s of processor time there, which the
cores share. That's about what accepting options adds.

`make` compares each version with all the earlier ones. With 120 questions, 2,000 versions take about
2 s, and 20,000 take about 85 s.

## What's proved, and what's only tested
The numbers are those of the rules in NOTES.md. The proofs are about the code that the command runs,
vector code included. Three gaps apply throughout:
- They don't show that the command never crashes or hangs.
- They don't show that a good plan or a good ruling is accepted. That's only tested.
- The sheets are scored in *chunks* of whole lines, and the proofs of scoring cover one chunk, in memory.
  Cutting the input into chunks, numbering lines across them, adding up their counts and writing the
  reports are only tested.

**Proved of scoring,** under any rulings (src/report_rules.stet):
- (1) The same chosen answers earn the same score on every version. A sheet's row of scores.csv shows what
  the candidate chose, and its score is the number of answers that the ruled key has as right. On a credited
  question that's any letter, even a stray one.
- (3) A blank or a double mark stays one, and earns nothing, even on a credited question.
- (4) A sheet with no ruling keeps its scanned candidate and code, and is scored by that code. It's flagged
  exactly when another version's key gives it at least the margin more.
- (4, 11) Only the ruling on a sheet's own line can change or void it. A sheet that's given a version shows
  that code, is scored by it, and is never flagged.
- (5) Each sheet with a version, scanned or ruled, gets one row of scores.csv, in order, unless it's void.
  Flagged sheets are listed for review. So is each line that isn't scored, unless it's empty, a header or
  has a ruling. No other line is listed, and the counts of scored, flagged and unscored lines are exact.
  Sheets that share a line count as one damaged line. The order and the cells of review.csv are only tested.
- (8) Looking for repeats changes none of this.

**Proved of credits** (12, src/rulings.stet and src/marks.stet): a credit lowers no score, raises none by
more than one, and changes neither full marks nor any other question's mark.

**Proved of refusing rulings** (10, in part, src/ruled.stet): a ruling on a sheet counts as applied only if
its line has that candidate's sheet, or is damaged and is being voided. The final check passes exactly when
all the rulings on sheets count as applied.

The rest of what rulings do is only tested:
- reading them, whatever their line ends, and refusing a second `--rulings`. So **nothing proves that every
  ruling that you give is applied** (10)
- how `withdraw` and `accept` change the key, and that later rulings leave a credit alone
- that the final check is run with each ruling's own result, and that a voided damaged line is the named
  candidate's
- the other refusals, that a refusal leaves the earlier reports, and the rows of ruled.csv (4)

**Proved of repeats** (7, src/repeats.stet): unless repeats are allowed, each chunk passes on its scored
sheets, and no other line. Of any two sheets with the same candidate, the search lists the later. Each repeat
has, byte for byte, the candidate of its `first_line`, and no sheet before that line does. They're listed in
line order. That every chunk reaches the search, and that no repeat is listed twice, are only tested.

**Proved of the guessing warning's rule** (src/guessing.stet): five or more sheets with a mean of 20% or less
always count as close to guessing. A mean of 60% or more never does, unless rulings credit a question or make
more than half of a question's options right. The exact threshold, and that `score` then warns and still
writes its reports (8), are only tested.

**Proved of printing** (2, src/paper.stet): `paper` prints the code that was asked for, and then that
version's questions in its order, with each passage above the first of its questions. Beside each letter is
the option that a mark of that letter is scored as. That no question or option is printed with no text is
only tested.

**Proved of plans** (6, in part, src/plan.stet): sheets are only scored against the versions that a plan
lists, in its order, and only if the plan has this exam's fingerprint and any checksum in it is right.
Nothing shows that it's the plan that was printed (see "The plan"). These are only tested: that an edit
changes the fingerprint or the checksum, the check of a plan that has no checksum, and that a plan's numbers
and letters are read as `make` meant them.

**Checked each time the command runs** (2), by a check that's proved exact: each version that's made or read
from a plan has every question and option once, keeps each passage together, and leaves fixed options in place.

**Only tested,** besides the above:
- Reading exams: which option is right, which stay put, and which questions share a passage.
- Refusing two options with the same text, or text after a carriage return, and that such an exam is still
  printed and scored (9).
- The warning about an option that names others, and refusing a command's option that's given twice.
- Refusing sheets that change during a run (5), or input with no sheets.
- That scoring is given the exam's key with your rulings, your `--margin` or the default, and your choice
  of `--allow-repeats`.
- Saving plans, options.csv, the mean and the exit code.
- That versions differ, that a printed seed makes the same ones or none, and that a plan or an input is
  never replaced.
- That a crash, or two runs at once, never leaves a folder with reports from different runs.

One test fills in sheets from the printed papers alone. Others compare the reports on generated and
damaged sheets, with and without generated rulings, from a file and from a pipe, with a plain
line-by-line version's (src/plain.tests). test/large.py compares those on a million sheets with an
independent model's. test/changes.py changes the file of sheets under the built program, in each way that it
can be given.
