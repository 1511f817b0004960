#!/usr/bin/env python3
# Checks that a survey takes about as much memory whatever a link and its folder are called.
# Set PHOTOS for another size.
import json, os, subprocess, time
from shared import command, now, write, write_export

PHOTOS = int(os.environ.get("PHOTOS", 10_000))
NAMES = [f"IMG_{number:06}.jpg" for number in range(PHOTOS)]
CDN = "https://cdn.example/u/"


def survey(link, target, record):
    """Returns the summary and the peak memory, for a new tree with one link to all the photos."""
    top = f"shop{len(os.listdir())}/up"
    os.makedirs(os.path.join(top, target))
    os.makedirs(top, exist_ok=True)
    for name in NAMES:
        open(os.path.join(top, target, name), "w").close()
    os.symlink(target, f"{top}/{link}")
    started = now()
    write_export((1, record.format(name)) for name in NAMES)
    write("rules", "")

    # With the usual margin, all of the photos are recent, however long they took to make.
    began = time.monotonic()
    run = subprocess.Popen(
        command(started, started, "--prefix", CDN, tree=top, margin="10m"),
        stdout=subprocess.PIPE,
        stderr=subprocess.DEVNULL,
    )
    for line in run.stdout:
        pass
    memory = os.wait4(run.pid, 0)[2].ru_maxrss // 1024
    print(f"{link} -> {target}: {time.monotonic() - began:.1f} s, {memory} MB")
    return json.loads(line), memory


for link, record, alike, unlike, verdict in [
    ("2019", CDN + "2019/{}?v=2", "archive/2019/photos", "archive/old/photos", "appeared"),
    ("photos", "photos/{}", "../disk/photos/reviews", "../disk/disk2/reviews", "unreadable"),
]:
    summary, memory = survey(link, alike, record)
    usual_summary, usual_memory = survey(link, unlike, record)
    assert summary == usual_summary and summary["records"] == {verdict: PHOTOS}, summary
    assert memory < 1.5 * usual_memory
