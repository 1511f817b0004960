#!/usr/bin/env python3
# Runs the routine for clearing out orphans, just as README.md prints it, in bash and in dash.
import itertools, os, pathlib, re, shutil, subprocess, time
from shared import SHELLS, readme_blocks

[SET_UP] = readme_blocks("Surveying a real shop")
SET_ASIDE, A_MONTH_LATER = readme_blocks("Clearing out orphans")
DIR = "held-2027-01"

# A test's files are only seconds old.
WITHOUT_WAITS = '#!/bin/sh\nexec "$PROGRAM" "$@" --margin 0s --settle 0s\n'


def add_record(path):
    return f"sqlite3 shop.db \"insert into review_photos (path) values ('{path}')\""


def run(shell, shop, *commands):
    """Returns what the commands print."""
    return subprocess.run(
        [shell, "-c", "\n".join(commands)],
        cwd=shop,
        stdin=subprocess.DEVNULL,
        stdout=subprocess.PIPE,
        stderr=subprocess.STDOUT,
        text=True,
    ).stdout


def make_shop(shop):
    (shop / "uploads/2019/thumbs").mkdir(parents=True)
    photos = ["2019/a.jpg", "2019/thumbs/a_200.jpg", "2019/b.jpg", "2019/c.jpg"]
    for path in [".htaccess", "index.html", "placeholder.png", *photos]:
        (shop / "uploads" / path).write_text(path)
    (shop / "upload-survey").write_text(WITHOUT_WAITS)
    (shop / "upload-survey").chmod(0o755)
    table = "sqlite3 shop.db 'create table review_photos (id integer primary key, path)'"
    assert run("sh", shop, table, add_record("2019/a.jpg")) == ""


def fake_survey(script):
    return f"printf '#!/bin/sh\\n%s\\n' '{script}' > upload-survey"


def a_month_later(shell, history, change):
    """Runs the last block in a new copy of the shop. Returns that, and what the block printed."""
    shop = pathlib.Path(f"{shell}-{len(os.listdir())}")
    shutil.copytree(shell, shop)
    commands = [SET_UP, history, add_record("2019/b.jpg"), change, "echo LATER", A_MONTH_LATER]
    printed = run(shell, shop, *commands)
    return shop, printed.split("LATER\n")[1]


# The restore finishes with exit code 0, or with 1, or after a message that's no warning.
HARMLESS = [":", add_record("lost.jpg"), "sed -i '2i echo waiting >&2' upload-survey"]

# Each of these has to keep DIR, with a message that has these words.
MISHAPS = [
    ("set -o noclobber", "report.jsonl"),
    ("rm report.jsonl; mkdir report.jsonl", "report.jsonl"),
    ("ln -sf gone/report report.jsonl", "report.jsonl"),
    ("ln -sf /dev/full report.jsonl", "the report is incomplete"),
    ("rm export.csv; mkdir export.csv", "export.csv"),
    ("rm shop.db", "review_photos"),
    ("rm rules", "rules"),
    ("echo '{name}.* -> {name}_s.jpg' >> rules", "warning: rules: line 2"),
    ("rm uploads/index.html", "matches no file"),
    ("touch uploads/2019/b.jpg", "exit code 3"),
    ("rm upload-survey", "upload-survey"),
    ("unset -f export_and_survey", "export_and_survey"),
    ("date() { return 1; }", "--started"),
    ("sqlite3() { exit 1; }", DIR),
    (fake_survey("kill -9 $$"), "exit code 137"),
    *[(fake_survey(f"exit {code}"), f"exit code {code}") for code in [2, 10, 11, 101]],
]

# What the shell has been through before: nothing, strict options, or a routine that went well.
HISTORIES = [":", "set -eu", "mkdir earlier\n" + A_MONTH_LATER.replace(DIR, "earlier")]

for shell in SHELLS:
    make_shop(pathlib.Path(shell))
time.sleep(3.1)  # The routine rounds its times down, and the survey allows two seconds more.
for shell in SHELLS:
    run(shell, shell, SET_UP, SET_ASIDE)
    assert sorted(os.listdir(f"{shell}/{DIR}/2019")) == ["b.jpg", "c.jpg"]

wrong = []
for shell, history in itertools.product(SHELLS, HISTORIES):
    for mishap, reason in MISHAPS:
        shop, printed = a_month_later(shell, history, mishap)
        if not ((shop / DIR / "2019/c.jpg").exists() and reason in printed):
            wrong.append((shell, history, mishap, printed))

    for change in HARMLESS:
        shop, printed = a_month_later(shell, history, change)
        if (shop / DIR).exists() or not (shop / "uploads/2019/b.jpg").exists():
            wrong.append((shell, history, change, printed))

# Whichever of the routine's own files can't be opened, the photo isn't lost.
written = re.findall(r"> (\w[\w.]*)", SET_UP + A_MONTH_LATER)
for shell, name in itertools.product(SHELLS, written):
    shop, printed = a_month_later(shell, ":", f"rm -f {name}; mkdir {name}")
    if not ((shop / DIR / "2019/b.jpg").exists() and name in printed):
        wrong.append((shell, name, printed))

assert not wrong, "\n".join(map(str, wrong))
