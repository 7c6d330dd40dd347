#!/usr/bin/env python3
# Makes a national sitting, and times programs as they score it. It's too large for the gate.
#
#     slow/national.py FOLDER PROGRAM... [--allow-repeats] [--rulings=rulings.csv|credits.csv]
#
# The sitting and its rulings are made only if FOLDER doesn't have them yet. The programs take turns,
# so that a change in the machine's load falls on all of them, and their reports have to be the same.
import filecmp, json, os, random, shutil, statistics, subprocess, sys, time

SHEETS, QUESTIONS, VERSIONS = 20_000_000, 120, 8
RULED_SHEETS = 200_000
ROUNDS = 7
LETTERS = "ABCDE"

# Each sheet is drawn from this many, which is far more than a branch predictor can learn.
PATTERNS = 100_000


# Returns the right letter and the number of options, for each question.
def write_exam(rng):
    questions = []
    with open("exam.txt", "w") as exam:
        for number in range(QUESTIONS):
            if number % 15 == 0:
                exam.write(f"passage: before question {number}\n")
            count = rng.choice([4, 5])
            right = rng.choice(LETTERS[:count])
            fixed = LETTERS[count - 1] if rng.random() < 0.2 else None
            exam.write(f"question: {number}\n")
            for letter in LETTERS[:count]:
                exam.write(f"{'*' if letter == right else '-'}{'!' * (letter == fixed)} {letter}\n")
            if number % 15 == 4:
                exam.write("end\n")
            questions.append((right, count))
    return questions


def any_mark(slot, questions, known, rng):
    right, count = questions[slot["question"] - 1]
    luck = rng.random()
    if luck < 0.035:
        return "-" if luck < 0.03 else "*"
    return LETTERS[slot["options"].index(right) if rng.random() < known else rng.randrange(count)]


# Returns all of a line but its candidate.
def any_pattern(plan, questions, rng):
    sat, known = rng.randrange(VERSIONS), rng.uniform(0.05, 0.95)
    marks = "".join(any_mark(slot, questions, known, rng) for slot in plan[sat])
    code = (sat + rng.randrange(1, VERSIONS)) % VERSIONS + 1 if rng.random() < 0.01 else sat + 1
    if rng.random() >= 0.001:
        return f",{code},{marks}\n"
    at = rng.randrange(QUESTIONS)
    damaged = [f",{code},{marks[:at]}\n", f",{code},{marks[:at]}#{marks[at + 1:]}\n", f",{marks}\n"]
    return f",,{marks}\n" if rng.random() < 0.5 else rng.choice(damaged)


def make_sitting(program):
    rng = random.Random(1)
    questions = write_exam(rng)
    make = [program, "make", "exam.txt", "plan.json", "-n", str(VERSIONS), "--seed", "1"]
    subprocess.run(make, check=True)
    with open("plan.json") as saved:
        plan = json.load(saved)["versions"]
    patterns = [any_pattern(plan, questions, rng) for _ in range(PATTERNS)]
    with open("sheets.csv", "w") as sheets:
        for _ in range(SHEETS):
            sheets.write(f"{rng.randrange(10**9, 10**10)}{rng.choice(patterns)}")


# Withdraws two questions, accepts an option of two more, and rules on sheets from all over the file.
def write_rulings():
    rng = random.Random(2)
    with open("exam.txt") as exam:
        questions = exam.read().split("question: ")[1:]
    rulings = ["withdraw,7", "withdraw,90"]
    rulings += [f"accept,{at + 1},{'B' if questions[at].split()[1] == '*' else 'A'}" for at in [3, 70]]
    chosen = set(rng.sample(range(1, SHEETS + 1), RULED_SHEETS))
    with open("sheets.csv") as sheets:
        for line, text in enumerate(sheets, 1):
            if line in chosen:
                candidate, *_, marks = fields = text.rstrip().split(",")
                is_sound = len(fields) == 3 and len(marks) == QUESTIONS and "#" not in marks
                if is_sound and rng.random() < 0.9:
                    rulings.append(f"version,{line},{candidate},{rng.randrange(VERSIONS) + 1}")
                else:
                    rulings.append(f"void,{line},{candidate}")
    rng.shuffle(rulings)
    with open("rulings.csv", "w") as file:
        file.writelines(f"{ruling}\n" for ruling in rulings)


# Returns the seconds that it took, and the processor's seconds in the program and in the kernel.
def score(program, folder):
    shutil.rmtree(folder, ignore_errors=True)
    os.sync()
    command = [program, "score", "exam.txt", "plan.json", "sheets.csv", "--out", folder, *flags]
    started = time.monotonic()
    _, status, usage = os.wait4(subprocess.Popen(command, stdout=subprocess.DEVNULL).pid, 0)
    assert os.waitstatus_to_exitcode(status) == 1
    return time.monotonic() - started, usage.ru_utime, usage.ru_stime


flags = [word for word in sys.argv[2:] if word.startswith("--")]
programs = [os.path.abspath(word) for word in sys.argv[2:] if word not in flags]
os.makedirs(sys.argv[1], exist_ok=True)
os.chdir(sys.argv[1])
if not os.path.exists("sheets.csv"):
    make_sitting(programs[0])
if not os.path.exists("rulings.csv"):
    write_rulings()
with open("credits.csv", "w") as credits:
    credits.write("credit,7\ncredit,90\n")

rounds = [[score(program, f"out{k}") for k, program in enumerate(programs)] for _ in range(ROUNDS)]
for k, runs in enumerate(zip(*rounds)):
    wall, user, kernel = (statistics.median(column) for column in zip(*runs))
    name = os.path.basename(programs[k])
    print(f"{name}: {wall:.2f} s (best {min(runs)[0]:.2f}), user {user:.2f}, kernel {kernel:.2f}")
    assert all(filecmp.cmp(f"out0/{name}", f"out{k}/{name}", False) for name in os.listdir("out0"))
