#!/usr/bin/env python3
# Surveys a large tree while uploads really continue, and checks every line of the report.
# Set PHOTOS for another size. Each photo has an original and two thumbnails.
import collections, json, os, subprocess, threading, time
from shared import USUAL_RULE, command, let_files_age, now, write, write_export

PHOTOS = int(os.environ.get("PHOTOS", 30_000))


def family(number):
    folder, name = f"{number % 16:x}/{number // 16 % 16:x}", f"review_{number}"
    return [f"{folder}/{name}.png"] + [f"{folder}/thumbs/{name}_{w}.jpg" for w in (200, 800)]


def upload(paths):
    for path in paths:
        open(f"up/{path}", "w").close()


for number in range(256):
    os.makedirs(os.path.dirname(f"up/{family(number)[1]}"))
abandoned = set(range(0, PHOTOS, 11))
lost = set(range(0, PHOTOS, 101)) - abandoned
recorded = [number for number in range(PHOTOS) if number not in abandoned]
for number in range(PHOTOS):
    upload(family(number)[1:] if number in lost else family(number))
own = {f"{number % 16:x}/{number // 16:x}/.htaccess" for number in range(256)}
upload(own)
write("rules", USUAL_RULE)

let_files_age()
started = now()
write_export((number, family(number)[0]) for number in recorded)
finished = now()

upload(family(PHOTOS))
is_done = threading.Event()


def keep_uploading(first):
    for number in range(first, first + 20_000, 2):
        upload(family(number))
        if is_done.wait(0.001):
            return


uploaders = [threading.Thread(target=keep_uploading, args=(PHOTOS + n,)) for n in (1, 2)]
for uploader in uploaders:
    uploader.start()
began = time.monotonic()
with open("report", "w") as report:
    options = ["--rows", str(len(recorded)), "--keep", "{dir/}.htaccess"]
    run = subprocess.run(command(started, finished, *options), stdout=report)
print(f"surveyed {PHOTOS} photos in {time.monotonic() - began:.1f} s")
is_done.set()
for uploader in uploaders:
    uploader.join()
assert run.returncode == 1, run.returncode

lines = collections.defaultdict(list)
for line in map(json.loads, open("report")):
    lines[line["kind"]].append(line)

assert [int(line["id"]) for line in lines["record"]] == recorded
for line in lines["record"]:
    assert line["verdict"].startswith("missing" if int(line["id"]) in lost else "present"), line

assert {line["path"] for line in lines["file"] if line["verdict"] == "protected"} == own
traced = [line for line in lines["file"] if line["verdict"] != "protected"]
assert sorted((line["path"], int(line["id"])) for line in traced) == sorted(
    (path, number) for number in recorded for path in family(number)[number in lost :]
)
assert sorted(
    [file["path"] for file in line["files"]]
    for line in lines["family"]
    if line["verdict"] == "abandoned"
) == sorted(family(number) for number in abandoned)
assert lines["summary"][0]["families"]["too_recent"] > 0
