#!/usr/bin/env python3
# Runs the routine for clearing out orphans, just as README.md prints it, in bash and in dash.
import os, pathlib, re, shutil, subprocess, time

README = (pathlib.Path(__file__).resolve().parent.parent / "README.md").read_text()
SET_UP, SET_ASIDE, A_MONTH_LATER = re.findall(r"```sh\n(.*?)```", README, re.DOTALL)
SHELLS = ["bash", "dash"]
DIR = "held-2027-01"

# A test's files are only seconds old.
WITHOUT_WAITS = '#!/bin/sh\nexec "$PROGRAM" "$@" --margin 0s --settle 0s\n'


def add_record(path):
    return f"sqlite3 shop.db \"insert into review_photos (path) values ('{path}')\""


def run(shell, shop, *commands):
    """Returns what the commands print."""
    return subprocess.run(
        [shell, "-c", "\n".join(commands)],
        cwd=shop,
        stdin=subprocess.DEVNULL,
        stdout=subprocess.PIPE,
        stderr=subprocess.STDOUT,
        text=True,
    ).stdout


def make_shop(shop):
    (shop / "uploads/2019/thumbs").mkdir(parents=True)
    photos = ["2019/a.jpg", "2019/thumbs/a_200.jpg", "2019/b.jpg", "2019/c.jpg"]
    for path in [".htaccess", "index.html", "placeholder.png", *photos]:
        (shop / "uploads" / path).write_text(path)
    (shop / "upload-survey").write_text(WITHOUT_WAITS)
    (shop / "upload-survey").chmod(0o755)
    table = "sqlite3 shop.db 'create table review_photos (id integer primary key, path)'"
    assert run("sh", shop, table, add_record("2019/a.jpg")) == ""


def a_month_later(shell, *before):
    """Runs the last block in a new copy of the shop. Returns that, and what the block printed."""
    shop = pathlib.Path(f"{shell}-{len(os.listdir())}")
    shutil.copytree(shell, shop)
    commands = [SET_UP, add_record("2019/b.jpg"), *before, "echo LATER", A_MONTH_LATER]
    printed = run(shell, shop, *commands)
    return shop, printed.split("LATER\n")[1]


for shell in SHELLS:
    make_shop(pathlib.Path(shell))
time.sleep(3.1)  # The routine rounds its times down, and the survey allows two seconds more.

for shell in SHELLS:
    run(shell, shell, SET_UP, SET_ASIDE)
    assert sorted(os.listdir(f"{shell}/{DIR}/2019")) == ["b.jpg", "c.jpg"]

    shop, printed = a_month_later(shell)
    assert (shop / "uploads/2019/b.jpg").exists() and not (shop / DIR).exists(), printed

    shop, printed = a_month_later(shell, "set -o noclobber")
    assert (shop / DIR / "2019/b.jpg").exists() and "report.jsonl" in printed, (shell, printed)
