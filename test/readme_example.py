#!/usr/bin/env python3
"""Runs README.md's example against the built server, and expects the replies that it shows."""
import json
import os
import re
import shutil
import subprocess
import sys
from datetime import date
from pathlib import Path

from driver import Server

SHOWN_IN = 2027

if not (shutil.which("curl") and shutil.which("jq")):
    Path(os.environ["SKIP_FILE"]).write_text("the example needs curl and jq")
    sys.exit()

readme = (Path(__file__).resolve().parent.parent / "README.md").read_text(encoding="utf-8")


def blocks(language):
    return "".join(re.findall(rf"^```{language}\n(.*?)^```$", readme, re.M | re.S))


def values(lines):
    """Replies are compared as JSON, since versions of jq print numbers differently."""
    return [json.loads(line) for line in lines.splitlines()]


shown = blocks("json").replace(f'"{SHOWN_IN + 1}-', f'"{date.today().year + 1}-')
with Server():
    printed = subprocess.check_output(["bash", "-e", "-o", "pipefail", "-c", blocks("sh")], text=True)

assert shown and values(printed) == values(shown), printed
