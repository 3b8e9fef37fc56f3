#!/usr/bin/env python3
"""Runs README.md's example on the built server, which has to print what the example says."""
import os
import pathlib
import re
import shutil
import subprocess

from desk import ADMIN, PORTS, start_copy, wait_until_up

if not (shutil.which("curl") and shutil.which("jq")):
    pathlib.Path(os.environ["SKIP_FILE"]).write_text("the example needs curl and jq")
    raise SystemExit

readme = (pathlib.Path(__file__).parent.parent / "README.md").read_text()
example = re.search(r"^    api\(\).*\n(?:    .*\n|\n)*", readme, re.MULTILINE)[0]

server = start_copy(PORTS[0], "Europe/London")
try:
    wait_until_up(PORTS[0])
    settings = {**os.environ, "ADMIN_TOKEN": ADMIN, "no_proxy": "127.0.0.1"}
    printed = subprocess.check_output(["bash", "-ec", example], env=settings, text=True, timeout=60)
finally:
    server.terminate()
    server.wait()
assert printed.splitlines() == re.findall(r"#> (.*)", example), printed
