# What the scripts in this folder have in common.
import datetime, os, pathlib, re, time

SHELLS = ["bash", "dash"]
USUAL_RULE = "{dir/}{name}.{ext:word} -> {dir/}thumbs/{name}_{width:digits}.jpg\n"


def now():
    return datetime.datetime.now(datetime.timezone.utc).isoformat()


def let_files_age():
    time.sleep(2.1)  # The survey always allows two seconds for coarse timestamps.


def write(path, text):
    with open(path, "w") as file:
        file.write(text)


def write_export(records):
    """Each record is an id and a path."""
    write("export.csv", "id,path\n" + "".join(f"{id},{path}\n" for id, path in records))


def command(started, finished, *options, tree="up", margin="0s"):
    """Returns the command line that surveys a tree by export.csv and rules, without waiting."""
    times = ["--started", started, "--finished", finished, "--margin", margin, "--settle", "0s"]
    return [os.environ["PROGRAM"], *options, tree, "export.csv", "rules", *times]


def readme_blocks(heading, language="sh"):
    """Returns the blocks of code in one section of README.md."""
    readme = (pathlib.Path(__file__).resolve().parent.parent / "README.md").read_text()
    section = readme.split(f"\n## {heading}\n")[1].split("\n## ")[0]
    return re.findall(f"```{language}\n(.*?)```", section, re.DOTALL)
