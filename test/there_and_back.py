#!/usr/bin/env python3
# Sets 100,000 old orphans aside on a real disk and puts them back, with a kill in each direction
# and uploads meanwhile. Set ORPHANS for another size.
import json, os, shutil, subprocess, time
from shared import USUAL_RULE, command, let_files_age, now, write, write_export

FAMILIES = int(os.environ.get("ORPHANS", 100_000)) // 2


def family(number):
    folder = f"{number % 16:x}/{number // 16 % 16:x}"
    return [f"{folder}/review_{number}.png", f"{folder}/thumbs/review_{number}_200.jpg"]


def scan(top):
    """Returns the files below a folder and the folders there, each with what a move has to keep."""
    files, folders = {}, {}
    for folder, _, names in os.walk(top):
        stat = os.lstat(folder)
        folders[folder[len(top) :]] = (stat.st_mode, stat.st_uid, stat.st_gid)
        for name in names:
            stat = os.lstat(f"{folder}/{name}")
            files[f"{folder}/{name}"[len(top) + 1 :]] = (
                stat.st_ino, stat.st_size, stat.st_mtime_ns, stat.st_mode, stat.st_uid, stat.st_gid,
            )
    return files, folders


def start(recorded, *options):
    write_export((number, family(number)[0]) for number in recorded)
    with open("report", "w") as report:
        rows = ["--rows", str(len(recorded))]
        return subprocess.Popen(command(started, started, *options, *rows), stdout=report)


def wait_for(path, run):
    while not os.path.exists(path):
        assert run.poll() is None, f"the run ended before it made {path}"
        time.sleep(0.001)


def moves(run, exit_code):
    """Returns the paths in the finished run's move lines, by verdict."""
    assert run.wait() == exit_code, run.returncode
    lines = [line for line in map(json.loads, open("report")) if line["kind"] == "move"]
    families = [[file["path"] for file in line["files"]] for line in lines]
    assert families == sorted(map(sorted, families))
    found = {}
    for line, paths in zip(lines, families):
        found.setdefault(line["verdict"], set()).update(paths)
    return found


def expect_nothing_lost():
    in_tree, in_dir = scan("up")[0], scan("hold")[0]
    assert not in_tree.keys() & in_dir.keys() and {**in_tree, **in_dir} == files
    return set(in_dir)


def paths_of(numbers):
    return {path for number in numbers for path in family(number)}


os.mkdir("hold")
for number in range(256):
    os.makedirs(os.path.dirname(f"up/{family(number)[1]}"))
os.chmod("up/1", 0o2770)
os.chmod("up/1/1", 0o1777)
if os.geteuid() == 0:
    os.chown("up/1/1", 33, 34)
recorded = list(range(FAMILIES, FAMILIES + 256))
for path in paths_of(range(FAMILIES + 256)):
    write(f"up/{path}", "old")
os.link(f"up/{family(0)[0]}", "up/hard_link.png")
write("rules", USUAL_RULE)
files, folders = scan("up")
let_files_age()
started = now()

# These families come last, so the shop can touch them after the survey and before their move.
late = range(255, FAMILIES, 256)[:3]
began = time.monotonic()
run = start(recorded, "--set-aside", "hold")
wait_for("hold/0", run)
write(f"up/{family(late[0])[1]}", "rewritten")
write("upload", "replaced")
os.rename("upload", f"up/{family(late[1])[0]}")
os.remove(f"up/{family(late[2])[1]}")
orphans = paths_of(range(FAMILIES)) - paths_of(late) | {"hard_link.png"}
assert moves(run, 1) == {"set_aside": orphans, "changed": paths_of(late)}
print(f"set {len(orphans)} files aside in {time.monotonic() - began:.1f} s")
touched = scan("up")[0]
assert set(touched) == paths_of([*recorded, *late]) - {family(late[2])[1]}
files = {path: stat for path, stat in files.items() if path not in paths_of(late)} | {
    path: touched[path] for path in paths_of(late) & set(touched)
}
assert expect_nothing_lost() == orphans and scan("hold")[1] == folders

# Each survey still finds an orphan, which is the photo whose thumbnail was removed.
wanted = [number for number in range(0, FAMILIES, 7) if number not in late]
restored = paths_of(wanted) | {"hard_link.png"}
run = start(recorded + wanted, "--restore", "hold")
assert moves(run, 1) == {"restored": restored, "held": orphans - restored}
assert expect_nothing_lost() == orphans - restored

run = start(recorded, "--restore", "hold", "--all")
wait_for(f"up/{family(1)[0]}", run)
run.kill()
run.wait()
left = expect_nothing_lost()

began = time.monotonic()
assert moves(start(recorded, "--restore", "hold", "--all"), 1) == {"restored": left}
print(f"restored {len(left)} files in {time.monotonic() - began:.1f} s")
assert scan("up") == (files, folders)

# This run is killed on the way out, while it's still making folders.
shutil.rmtree("hold")
os.mkdir("hold")
let_files_age()
started = now()
run = start(recorded, "--set-aside", "hold")
wait_for("hold/1", run)
run.kill()
run.wait()
left = expect_nothing_lost()
assert moves(start(recorded, "--restore", "hold", "--all"), 1) == {"restored": left}
assert scan("up") == (files, folders)
