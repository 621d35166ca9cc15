#!/usr/bin/env python3
"""Runs the example in README.md, and compares what it prints with the replies that it shows."""
import json
import os
import pathlib
import re
import shutil
import subprocess

from serving import ADMIN, call, servers

README = (pathlib.Path(__file__).parent.parent / "README.md").read_text(encoding="utf-8")


def blocks(language):
    return "".join(re.findall(rf"^```{language}\n(.*?)^```$", README, re.M | re.S))


def values(text):
    """Returns the JSON values that follow each other in the text."""
    found = []
    while text := text.strip():
        value, end = json.JSONDecoder().raw_decode(text)
        found.append(value)
        text = text[end:]
    return found


def run_example():
    settings = {**os.environ, "ADMIN_TOKEN": ADMIN}
    return values(subprocess.check_output(["sh", "-ec", blocks("sh")], env=settings, text=True))


def main():
    printed, shown = run_example(), values(blocks("json"))
    assert shown and printed == shown, printed

    # On a used database it ends the same way, and leaves the earlier poem alone.
    earlier = call("GET", "/poems/1/people")
    assert run_example()[-1] == shown[-1]
    assert call("GET", "/poems/1/people") == earlier


if shutil.which("curl") and shutil.which("jq"):
    with servers():
        main()
else:
    pathlib.Path(os.environ["SKIP_FILE"]).write_text("the example needs curl and jq")
