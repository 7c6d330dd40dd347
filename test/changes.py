#!/usr/bin/env python3
# However a file of sheets is given to `score`, the run is refused if the file is written to, and is
# scored whole if anything else is done to it. This needs the built program, as a simulated standard
# input is never a file.
import fcntl, itertools, os, pathlib, subprocess, tempfile

PROGRAM = os.environ["PROGRAM"]
HEADER = "candidate,version,answers\n"
OLD = HEADER + "ana,1,A\nben,1,B\n"
NEW = HEADER + "abe,1,A\nana,1,A\nben,1,B\n"

pathlib.Path("exam").write_text("question: Is it?\n*! Yes\n-! No\n")
subprocess.run([PROGRAM, "make", "exam", "plan", "-n", "1"], stdout=subprocess.DEVNULL, check=True)


def write(path, mode, text):
    with open(path, mode) as file:
        file.write(text)


def move_in(path):
    write(f"{path}.new", "w", NEW)
    os.rename(f"{path}.new", path)


def move_out_and_in(path):
    os.rename(path, f"{path}.old")
    write(path, "w", NEW)


WRITES = {
    "saved again": lambda path: write(path, "w", NEW),
    "added to": lambda path: write(path, "a", "cy,1,A\n"),
    "overwritten": lambda path: write(path, "r+", NEW[: len(OLD)]),
    "cut short": lambda path: os.truncate(path, len(OLD) - 8),
    "emptied": lambda path: os.truncate(path, 0),
    "filled": lambda path: write(path, "w", NEW),  # This one starts out empty.
}

OTHERS = {
    "left alone": lambda path: None,
    "replaced": move_in,
    "renamed and replaced": move_out_and_in,
    "removed": os.remove,
    "made private": lambda path: os.chmod(path, 0o600),
}

WAYS = ["name", "link", "/dev/stdin", "stdin", "rest of stdin", "writable stdin"]


# Starts a run that has to wait for its folder, until the lock that's returned is closed.
def start(way, change):
    folder = pathlib.Path(tempfile.mkdtemp(dir="."))
    path, out = folder / "sheets", folder / "out"
    path.write_text("" if change == "filled" else OLD)
    (folder / "link").symlink_to("sheets")
    out.mkdir()
    (out / "scores.csv").write_text("earlier")
    lock = os.open(out, os.O_RDONLY)
    fcntl.flock(lock, fcntl.LOCK_EX)

    given = {"name": path, "link": folder / "link", "/dev/stdin": way}.get(way, "-")
    mode = "r+b" if way == "writable stdin" else "rb"
    with open(path if "stdin" in way else os.devnull, mode, buffering=0) as stdin:
        stdin.read(len(HEADER) if way == "rest of stdin" else 0)
        command = [PROGRAM, "score", "exam", "plan", given, "--out", out]
        run = subprocess.Popen(
            command, stdin=stdin, stdout=subprocess.DEVNULL, stderr=subprocess.PIPE, text=True
        )
    return run, lock, path, out


def find_fault(change, run, lock, path, out):
    # After ten seconds a run says what it's waiting for. By then it has opened its sheets.
    said = run.stderr.readline()
    {**WRITES, **OTHERS}[change](path)
    os.close(lock)
    said += run.communicate()[1]

    scores = (out / "scores.csv").read_text()
    if change in WRITES:
        is_right = run.returncode == 2 and "the sheets changed" in said and scores == "earlier"
    else:
        is_right = run.returncode == 0 and scores.split()[1:] == ["ana,1,1,no,A", "ben,1,0,no,B"]
    return None if is_right else f"exit code {run.returncode}: {said!r}, {scores!r}"


cases = list(itertools.product(WAYS, [*WRITES, *OTHERS]))
runs = [start(way, change) for way, change in cases]
faults = [
    f"by {way}, {change}: {fault}"
    for (way, change), started in zip(cases, runs)
    if (fault := find_fault(change, *started))
]
assert not faults, "\n".join(faults)
