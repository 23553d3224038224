#!/usr/bin/env python3
"""Runs README.md's examples against the built server, and compares what they print with the page."""
import os
import pathlib
import re
import subprocess

page = (pathlib.Path(__file__).parent.parent / "README.md").read_text()


def blocks(language):
    return "".join(re.findall(rf"^```{language}\n(.*?)^```$", page, re.DOTALL | re.MULTILINE))


teacher = {"TEACHER_NAME": "teacher", "TEACHER_PASSWORD": "a long password"}
server = subprocess.Popen([os.environ["PROGRAM"]], env={**os.environ, **teacher}, stdout=subprocess.PIPE)
try:
    assert server.stdout.readline(), "the server didn't start"
    run = subprocess.run(["sh", "-ec", blocks("sh")], stdout=subprocess.PIPE, text=True, timeout=60, check=True)
    assert run.stdout and run.stdout == blocks("text"), f"the examples printed:\n{run.stdout}"
finally:
    server.kill()
