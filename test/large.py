#!/usr/bin/env python3
# Runs the built program on large sittings, and compares all the reports with a model that shares
# no code with it. This is what tries the real vector instructions and several cores.
import collections, csv, filecmp, functools, json, math, os, pathlib, random, subprocess, time

PROGRAM = os.environ["PROGRAM"]
LETTERS = "ABCD"

# The sheets repeat this many patterns, so that the model stays quick.
PATTERNS = 2003


def run(*arguments, piped=None):
    return subprocess.run([PROGRAM, *arguments], input=piped, stdout=subprocess.DEVNULL).returncode


def make_exam(name, questions, versions, rng):
    key = [rng.choice(LETTERS) for _ in range(questions)]
    with open(f"{name}.txt", "w") as exam:
        for number, right in enumerate(key):
            exam.write(f"question: {number}\n")
            exam.writelines(f"{'*' if letter == right else '-'} {letter}\n" for letter in LETTERS)
    assert run("make", f"{name}.txt", f"{name}.json", "-n", str(versions), "--seed", "1") == 0
    with open(f"{name}.json") as plan:
        return key, json.load(plan)["versions"]


def to_sheet(answers, slots):
    chosen = [(answers[slot["question"] - 1], slot["options"]) for slot in slots]
    return "".join(LETTERS[shown.index(a)] if a in LETTERS else a for a, shown in chosen)


def to_answers(sheet, slots):
    answers = [None] * len(sheet)
    for mark, slot in zip(sheet, slots):
        meanings = {**dict(zip(LETTERS, slot["options"])), "-": "-", "*": "*"}
        answers[slot["question"] - 1] = meanings.get(mark, "?")
    return "".join(answers)


def matches(first, second):
    return sum(a == b for a, b in zip(first, second))


Pattern = collections.namedtuple("Pattern", "code sheet answers score best best_score is_miscoded")


# Candidates know from 20% to 95% of the answers, and one in ten marks the wrong code.
def make_pattern(key, plan, printed_keys, rng):
    known = rng.uniform(0.2, 0.95)
    chosen = [right if rng.random() < known else rng.choice(LETTERS * 5 + "-*Z") for right in key]
    sat = rng.randrange(len(plan))
    coded = (sat + 1) % len(plan) if rng.random() < 0.1 else sat
    sheet = to_sheet(chosen, plan[sat])
    answers = to_answers(sheet, plan[coded])
    fits = [matches(sheet, printed) for printed in printed_keys]
    best = fits.index(max(fits)) + 1
    return Pattern(coded + 1, sheet, answers, matches(answers, key), best, max(fits), coded != sat)


# One sheet in seven has a candidate from anywhere among the earlier ones.
def make_candidates(sheets, rng):
    return [f"c{rng.randrange(at) if at % 7 == 6 else at}" for at in range(sheets)]


# Scores a sitting again, with rulings on a tenth of its questions and one sheet in five. Some more
# questions may be credited.
def check_rulings(name, key, plan, patterns, candidates, credit_count, rng):
    right, rulings = list(key), []
    faulty = rng.sample(range(len(key)), credit_count + len(key) // 10)
    for at in faulty[:credit_count]:
        right[at] = LETTERS + "?"
        rulings.append(f"credit,{at + 1}")
    for at in faulty[credit_count:]:
        accepted = rng.sample([letter for letter in LETTERS if letter != key[at]], rng.randrange(4))
        right[at] = key[at] + "".join(accepted) if accepted else ""
        rulings += [f"accept,{at + 1},{letter}" for letter in accepted] or [f"withdraw,{at + 1}"]

    # A sheet is given its own code or the first, or None if it's void.
    ruled = rng.sample(range(len(candidates)), len(candidates) // 5)
    codes = {at: rng.choice([patterns[at % PATTERNS].code, 1, None]) for at in ruled}
    for at, code in codes.items():
        sheet = f"{at + 1},{candidates[at]}"
        rulings.append(f"version,{sheet},{code}" if code else f"void,{sheet}")
    rng.shuffle(rulings)
    pathlib.Path("rulings.csv").write_text("\n".join(rulings))

    command = ["score", f"{name}.txt", f"{name}.json", "--rulings", "rulings.csv", "--out"]
    assert run(*command, name, f"{name}.csv") == 1
    assert run(*command, "piped", "-", piped=pathlib.Path(f"{name}.csv").read_bytes()) == 1
    for report in os.listdir(name):
        assert filecmp.cmp(f"{name}/{report}", f"piped/{report}", shallow=False), report

    @functools.cache
    def marked(sheet, code):
        answers = to_answers(sheet, plan[code - 1])
        return sum(answer in letters for answer, letters in zip(answers, right)), answers

    with open(f"{name}/scores.csv") as scores, open(f"{name}/ruled.csv") as record:
        next(scores), next(record)
        for at, candidate in enumerate(candidates):
            p = patterns[at % PATTERNS]
            code = codes.get(at, p.code)
            if code is None:
                assert next(record) == f"{at + 1},{candidate},{p.code},void,\n", at
                continue
            score, answers = marked(p.sheet, code)
            cells = next(scores).split(",")
            assert cells[:3] + cells[4:] == [candidate, str(code), str(score), f"{answers}\n"], at
            if at in codes:
                assert cells[3] == "no", at
                assert next(record) == f"{at + 1},{candidate},{p.code},{code},{score}\n", at
        assert scores.read() == record.read() == ""


def check_sitting(name, questions, versions, sheets):
    rng = random.Random(1)
    key, plan = make_exam(name, questions, versions, rng)
    printed_keys = [to_sheet(key, slots) for slots in plan]
    patterns = [make_pattern(key, plan, printed_keys, rng) for _ in range(min(sheets, PATTERNS))]
    candidates = make_candidates(sheets, rng)
    with open(f"{name}.csv", "w") as scanned:
        for at in range(sheets):
            pattern = patterns[at % PATTERNS]
            scanned.write(f"{candidates[at]},{pattern.code},{pattern.sheet}\n")

    started = time.monotonic()
    assert run("score", f"{name}.txt", f"{name}.json", f"{name}.csv", "--out", name) == 1
    seconds = time.monotonic() - started

    with open(f"{name}.csv", "rb") as scanned:
        piped = scanned.read()
    assert run("score", f"{name}.txt", f"{name}.json", "-", "--out", "piped", piped=piped) == 1
    for report in ["scores.csv", "options.csv", "review.csv", "repeats.csv"]:
        assert filecmp.cmp(f"{name}/{report}", f"piped/{report}", shallow=False), report

    def is_flagged(pattern):
        return pattern.best_score - pattern.score >= math.ceil(1.5 * math.sqrt(questions))

    with open(f"{name}/scores.csv") as scores, open(f"{name}/review.csv") as review:
        next(scores), next(review)
        for at in range(sheets):
            p = patterns[at % PATTERNS]
            cells = f"{candidates[at]},{p.code},{p.score}"
            assert next(scores) == f"{cells},{'yes' if is_flagged(p) else 'no'},{p.answers}\n", at
            if is_flagged(p):
                assert next(review).startswith(f"{at + 1},{cells},{p.best},{p.best_score},"), at
        assert scores.read() == review.read() == ""

    first_lines = {}
    with open(f"{name}/repeats.csv") as repeats:
        assert next(repeats) == "line,candidate,first_line\n"
        for line, candidate in enumerate(candidates, 1):
            if first_lines.setdefault(candidate, line) != line:
                assert next(repeats) == f"{line},{candidate},{first_lines[candidate]}\n", line
        assert repeats.read() == ""

    counts = collections.Counter()
    for at, pattern in enumerate(patterns):
        for number, answer in enumerate(pattern.answers, 1):
            option = {"-": "blank", "*": "double", "?": "stray"}.get(answer, answer)
            counts[str(number), option] += len(range(at, sheets, PATTERNS))
    with open(f"{name}/options.csv") as options:
        rows = csv.DictReader(options)
        found = {(row["question"], row["option"]): int(row["sheets"]) for row in rows}
    assert {option: count for option, count in found.items() if count} == counts

    # The flags have to be of use, and not just follow their rule.
    caught = [is_flagged(pattern) for pattern in patterns if pattern.is_miscoded]
    false_alarms = [is_flagged(pattern) for pattern in patterns if not pattern.is_miscoded]
    print(f"{name}: {seconds:.2f} s, flagged {sum(caught)} of {len(caught)} wrong codes", end=" ")
    print(f"and {sum(false_alarms)} of {len(false_alarms)} right ones")
    assert sum(caught) >= 0.85 * len(caught)
    assert sum(false_alarms) <= 0.01 * len(false_alarms)

    for credit_count in [0, questions // 10]:
        check_rulings(name, key, plan, patterns, candidates, credit_count, rng)


check_sitting("many-sheets", questions=100, versions=4, sheets=1_000_000)
check_sitting("many-questions", questions=5_000, versions=3, sheets=200)
check_sitting("many-versions", questions=60, versions=300, sheets=20_000)
