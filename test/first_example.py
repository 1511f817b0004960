#!/usr/bin/env python3
# Runs README.md's first example just as it's printed, and checks that it prints what's shown there.
import os, subprocess
from shared import SHELLS, readme_blocks

[COMMANDS] = readme_blocks("A first example")
[REPORT] = readme_blocks("A first example", "json")

for shell in SHELLS:
    os.mkdir(shell)
    os.symlink(os.environ["PROGRAM"], f"{shell}/upload-survey")
    run = subprocess.run([shell, "-c", COMMANDS], cwd=shell, capture_output=True, text=True)
    assert (run.returncode, run.stdout, run.stderr) == (1, REPORT, ""), run
