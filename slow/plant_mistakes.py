#!/usr/bin/env python3
"""Plants each mistake of mistakes.txt in a copy of the project, and checks that it's caught.

Run it from the project's top. Given some words, it only plants the mistakes whose titles have one.
"""
import shutil
import subprocess
import sys
import tempfile
from pathlib import Path


def read_mistakes():
    for entry in Path("slow/mistakes.txt").read_text().split("\n\n"):
        lines = [line for line in entry.splitlines() if not line.startswith("#")]
        if lines:
            title, files, right, wrong = lines
            source, catcher = files.split(" is checked by ")
            yield title, source, catcher, right.removeprefix("- "), wrong.removeprefix("+ ")


def passes(folder, *command):
    return subprocess.run(["stet", *command], cwd=folder, capture_output=True).returncode == 0


def check(folder, catcher):
    if catcher == "the prover":
        return passes(folder, "prove")
    return passes(folder, "test", f"site/src/{catcher}")


def outcome(folder, source, catcher, right, wrong):
    path = Path(folder, "site/src", source)
    original = path.read_text()
    if original.count(right) != 1:
        return "OUT OF DATE"
    path.write_text(original.replace(right, wrong))
    try:
        if not passes(folder, "check"):
            return "DOESN'T COMPILE"
        return "MISSED" if check(folder, catcher) else "caught"
    finally:
        path.write_text(original)


def main(words):
    chosen = [it for it in read_mistakes() if not words or any(word in it[0] for word in words)]
    with tempfile.TemporaryDirectory() as folder:
        unwanted = shutil.ignore_patterns(".git", "tmp", "dist")
        shutil.copytree(".", folder, ignore=unwanted, dirs_exist_ok=True)

        # A failure only counts as a catch if there's none without the mistake.
        for catcher in sorted({mistake[2] for mistake in chosen}):
            if not check(folder, catcher):
                sys.exit(f"{catcher} fails with nothing planted.")

        caught = 0
        for title, *mistake in chosen:
            result = outcome(folder, *mistake)
            caught += result == "caught"
            print(f"{result}: {title}", flush=True)

    print(f"{caught} of {len(chosen)} were caught.")
    sys.exit(caught != len(chosen))


main(sys.argv[1:])
