#!/usr/bin/env python3
"""Runs README.md's examples in one go, and checks that they print what it shows."""
import re
from harness import *


def blocks(language):
    page = open(os.path.join(os.path.dirname(__file__), "..", "README.md")).read()
    return "".join(re.findall(f"```{language}\n(.*?)```", page, re.DOTALL))


def without_times(text):
    return re.sub(r"\d{4}-[\d-]+T[\d:.]+Z", "T", text)


os.mkdir("tmp")
os.symlink(os.environ["PROGRAM"], "tmp/main")
commands = re.sub(r"\b514([01])\b", lambda it: str([INTAKE, READERS][int(it[1])][1]), blocks("sh"))
printed = subprocess.run(
    ["bash", "-c", f"trap 'kill $server; wait' EXIT\n{commands}"],
    env={**os.environ, "TMPDIR": os.getcwd()}, stdout=subprocess.PIPE, text=True, timeout=120).stdout
assert without_times(printed) == without_times(blocks("text")), printed
