#!/usr/bin/env python3
# However an input is given to `score`, and whatever it's called in the reports' folder, it's the
# same afterwards. This needs the built program, as a simulated standard input is never a file.
import itertools, os, pathlib, subprocess, tempfile

PROGRAM = os.environ["PROGRAM"]
REPORTS = ["scores.csv", "options.csv", "review.csv", "repeats.csv", "ruled.csv"]
WRITTEN = REPORTS + [f".{name}.partial" for name in REPORTS]
INPUTS = ["exam", "plan", "sheets"]

pathlib.Path("exam").write_text("question: Is it?\n* Yes\n- No\n")
pathlib.Path("sheets").write_text("candidate,version,answers\nann,1,A\n")
pathlib.Path("rulings").write_text("version,2,ann,1\n")
subprocess.run([PROGRAM, "make", "exam", "plan", "-n", "1"], stdout=subprocess.DEVNULL, check=True)


# Returns the operand that gives the file in this way, and how much of it has been read already.
def operand(way, path):
    if way == "link":
        link = f"{path.parent}.link"
        os.symlink(path, link)
        return link, 0
    return {"name": (path, 0), "stdin": ("-", 0), "rest of stdin": ("-", 26)}[way]


def find_fault(moved, name, way, flags):
    path = pathlib.Path(tempfile.mkdtemp(dir="."), name)
    before = pathlib.Path(moved).read_bytes()
    path.write_bytes(before)
    given, skipped = operand(way, path)
    operands = [given if each == moved else each for each in INPUTS]
    if moved == "rulings":
        operands += ["--rulings", given]
    with open(path if given == "-" else os.devnull, "rb", buffering=0) as stdin:
        stdin.read(skipped)
        command = [PROGRAM, "score", *operands, "--out", path.parent, *flags]
        ended = subprocess.run(command, stdin=stdin, capture_output=True, text=True)

    if not path.exists() or path.read_bytes() != before:
        return "it was lost"
    if name in WRITTEN:
        is_right = ended.returncode == 2 and "would replace an input" in ended.stderr
    else:
        is_right = ended.returncode == 0 and ended.stdout.startswith("1 scored")
    return None if is_right else f"exit code {ended.returncode}: {ended.stdout}{ended.stderr}"


ways = list(itertools.product(INPUTS + ["rulings"], ["name", "link"]))
ways += [("sheets", "stdin"), ("sheets", "rest of stdin")]
faults = [
    f"{moved} as {name}, by {way}, with {flags}: {fault}"
    for name in WRITTEN + ["other.csv"]
    for moved, way in ways
    for flags in [[], ["--allow-repeats"]]
    if (fault := find_fault(moved, name, way, flags))
]
assert not faults, "\n".join(faults)
