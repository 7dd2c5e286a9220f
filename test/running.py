"""How the scripts run the built program and Go. Each script starts in an empty folder."""
import os
import random
import re
import subprocess
import sys


def seeded_random():
    """The seed is the script's last argument, if that's a number."""
    return random.Random(int(sys.argv[-1]) if sys.argv[-1].isdigit() else 1)


def write(name, text):
    os.makedirs(os.path.dirname(name) or ".", exist_ok=True)
    with open(name, "w") as file:
        file.write(text)


def run_program(*arguments):
    return subprocess.run([os.environ["PROGRAM"], *arguments], capture_output=True, text=True)


def expect_run(path, exit_code, *texts):
    """Returns what the program prints for a file or a folder, which has to have each of the texts."""
    run = run_program(path)
    assert run.returncode == exit_code and all(text in run.stdout for text in texts), run.stdout + run.stderr
    return run.stdout


def run_go(*arguments, folder="."):
    """Returns what a Go program prints. It has to compile and succeed."""
    environment = dict(os.environ, GOCACHE=os.path.abspath("go-cache"), GOFLAGS="", CGO_ENABLED="0")
    run = subprocess.run(["go", "run", *arguments], cwd=folder, env=environment, capture_output=True, text=True)
    assert run.returncode == 0, run.stdout + run.stderr
    return run.stdout


def judge_cases(name, source):
    """Has both the program and Go judge a file whose functions case0, case1 and so on each hold one literal.

    Each of those prints its name and a word. Returns the verdicts and those words, by the names.
    """
    write(name, source)
    verdicts = dict(re.findall(r"func literal in (case\d+): (.*)", run_program(".").stdout))
    return verdicts, dict(line.split() for line in run_go(name).splitlines())
