# upload-survey

Compares a live tree of uploads with a database export. It reports the originals that are missing,
the families of files that nobody refers to, and the cases that are too recent to judge. Uploads can
continue while it runs. It can set the orphans aside in another folder, and put back the ones that turn
out to be wanted. Otherwise it only reads names and metadata, and it never deletes a file.

## Running it
Build it on Linux with `stet build -o upload-survey`. Note the time on each side of the export,
count the rows in the export's own transaction, and name your shop's own files with `--keep`:

```sh
echo '{dir/}{name}.{ext:word} -> {dir/}thumbs/{name}_{width:digits}.jpg' > rules

export_and_survey() {
  started=$(date -u +%FT%TZ)
  rows=$(sqlite3 -bail -csv shop.db 'begin' 'select count(*) from review_photos' \
    '.headers on' '.once export.csv' 'select id, path from review_photos' 'commit') || return 2
  finished=$(date -u +%FT%TZ)
  {
    ./upload-survey uploads export.csv rules --started "$started" --finished "$finished" \
      --keep '{dir/}.htaccess' --keep '{dir/}index.html' --keep placeholder.png \
      --rows "$rows" "$@"
    return
  } > report.jsonl
  return 2  # report.jsonl couldn't be opened. Bash would give 1, as if the survey had run.
}

export_and_survey
grep '"verdict":"abandoned"' report.jsonl
```

**The export** is CSV with the columns `id` and `path`. Paths are relative to the tree, or absolute.

A record is a URL if the prefix that fits it contains `://`. If its path as written has no file, what
follows the prefix is cut at the first `?` or `#`, and its escapes are decoded once. A `+` or a stray `%`
stays. The thumbnails of both paths are kept, and the report shows the path as it was exported. A URL's
path that's too long for a file's name simply has no file.

A record that leads to no file keeps each file whose path ends with a slash and the record's whole path
in the tree, so `2019/a.jpg` keeps `originals/2019/a.jpg`. If the record is `outside`, its last name is
enough. A record of a folder keeps every file below it, unless it's the tree's top. All those files and
their kin are `lookalike`, if no surer verdict applies.

| Option | |
|-|-|
| `--rows N` | The export is refused unless it has exactly this many records. Without it, only an export with no records is refused, which `--rows 0` allows. |
| `--prefix TEXT` | What records put before a path, such as `https://cdn.example/u/` or `local:`. It can be repeated. |
| `--keep PATTERN` | Keeps each regular file whose whole path in the tree matches, and its family, whatever their age. It can be repeated. |
| `--margin 10m` | Files that changed this shortly before the export are too recent as well. Make it longer than an upload can wait for its record, plus any difference between the clocks. |
| `--settle 30s` | If files are missing, the survey waits until this long after the export before it looks again. |
| `--set-aside DIR` | After the survey, moves each `abandoned` family to the same paths below DIR. It needs `--rows`. |
| `--restore DIR` | Before the survey, puts back each family in DIR that has a member which would be `referenced`, `thumbnail`, `relative` or `lookalike` in the tree, or which would be in the cluster of a `--keep` match there. |
| `--all` | With `--restore`, puts back every family. |

**The rules** have a line `ORIGINAL -> THUMBNAIL` for each way of naming a thumbnail. A line that
starts with `#` is a comment. A placeholder that's on both sides has the same value on both.

| Placeholder | Matches |
|-|-|
| `{name}` | anything but a slash |
| `{dir/}` | any number of folders, even none |
| `{width:digits}` | digits |
| `{ext:word}` | ASCII letters and digits |

A placeholder can also list its choices, as in `{size:small|large}`. Spaces there count, and so does
case. Anything outside braces stands for itself, even `*`.

Every way of reading a name is tried, so use the narrowest placeholder that fits. Five plain ones in
a row can take a quarter of a second on a name that's full of underscores.

A rule gets a warning on standard error, with its line number, if no file in the tree is a thumbnail by
it of another file there or of a recorded path. The report and the exit code stay the same, unless
it stops `--set-aside`.

**A `--keep` pattern** is written like one side of a rule, such as `{dir/}.htaccess` or `tmp/{dir/}{name}`,
and is refused if a side would be. A match keeps its whole cluster, which is all the files that the rules
join to it, even if it or they are kept for another reason. A pattern that `matches no file` in the tree gets
a warning, which changes neither the report nor the exit code, and stops no move.

## Clearing out orphans
Hold them for a month before you delete them. Use a new folder each time, on the tree's file system but
outside the tree. A file there loses the `.htaccess` and the top's permissions that guarded it, so choose a
place that the web server doesn't serve and that other users can't read:

```sh
mkdir held-2027-01
export_and_survey --set-aside held-2027-01
```

A month later, put back whatever a fresh export or a pattern wants, and delete the rest only if that restore
ends with exit code 0 or 1. Any warning keeps the folder, since a mistyped rule or pattern leaves wanted files
there, so drop a pattern that you no longer need:

```sh
restore_and_delete() {
  said=$(export_and_survey --restore "$1" 2>&1 && echo 'exit code 0' || echo "exit code $?")
  case $said in
    *warning*) ;;
    *'exit code '[01]) rm -r "$1"; return ;;
  esac
  printf '%s is kept, since the restore gave:\n%s\n' "$1" "$said" >&2
  return 1
}

restore_and_delete held-2027-01
```

To undo it all instead, run `export_and_survey --restore held-2027-01 --all`. That also mends a run that
was killed, which may have left one family on both sides.

- Nothing is set aside if the survey is `incomplete` or a rule gets a warning.
- A family moves whole or not at all, and one that can't move doesn't stop the others. If a member is
  changed, replaced or removed before its move, its family ends up in the tree. Should a new upload or a
  failing disk keep a move from being undone, the family is `failed`, and standard error names the file.
- Files are renamed, never copied, so they keep their modification time, owner and permissions. A
  restored file counts as changed until the next export. No move follows a link below either top.
- Emptied folders stay. A new one gets its twin's permissions, and its owner where that's allowed, but
  not its default ACL. A kill can leave an empty folder named `.upload-survey-` and a number.
- A power cut can leave a file on both sides, and its family is then `taken` until you remove one name.
- NFS can't rename without replacing, so there a file is linked and then unlinked. A kill between the
  two leaves both names, and an upload that replaces the file just then is lost. Pause uploads there.
- Two changes aren't noticed: a write after the move, by a program that had the file open, and one in the
  instant before it that keeps the size and the modification time.
- Don't move DIR during a run, since files still go there. Give `--restore` the very folder, and give it
  once: its parent restores to the wrong paths, and only the last `--restore` counts.
- A restore leaves a needed file in DIR if only a link points to it, if its record's way leaves the tree and
  comes back to it, or if a link on that way is denied just then. So does a pattern that misses it but
  matches another file, as `.htaccess` misses `2019/.htaccess`, or a short export without `--rows`.
- A restore goes by names, so a new `b.png` gets the held thumbnails of an old `b.jpg`.

## The report
Each line is a JSON object with a `kind`. The last is the `summary`, which counts the verdicts. A name
that isn't UTF-8 is written as `{"hex":"…"}`.

```json
{"kind":"record","verdict":"missing","path":"2019/a.png","line":2,"id":"17"}
{"kind":"file","verdict":"thumbnail","path":"2019/thumbs/a_200.jpg","line":2,"id":"17"}
{"kind":"file","verdict":"protected","path":"2019/.htaccess","pattern":"{dir/}.htaccess"}
{"kind":"family","verdict":"abandoned","files":[{"path":"2019/b.png","bytes":6},{"path":"2019/thumbs/b_200.jpg","bytes":6}]}
{"kind":"move","verdict":"restored","files":[{"path":"a.jpg","bytes":3}]}
```

| Kind | Verdict | Meaning |
|-|-|-|
| `record` | `present` | Its file is there. |
| | `appeared` | Its file arrived during the survey. |
| | `missing` | Its file was already gone when the export began. |
| | `missing_or_deleted` | Its file is gone, but its folder has changed or may have been moved recently, or the path has a link in it. See whether the record still exists. |
| | `not_a_file` | Its path is a folder, a pipe or a device. |
| | `outside` | Its path doesn't lead into the tree. It may need a `--prefix`. |
| | `blank` | Its path is empty. |
| | `unreadable` | Its path couldn't be looked up. |
| `file` (kept) | `referenced` | A record leads to it. |
| | `thumbnail` | A record leads to one of its possible originals, even a missing one, or through one that's a link. |
| | `relative` | A record names a thumbnail of it, or of its original if that's still there, or may be behind a link that the survey can't see through. |
| | `lookalike` | A record may have meant it or its kin, with another prefix, case or encoding, by a broken link, or by a part of its path. |
| | `behind_link` | A link leads to it or its kin, or to a folder above. |
| | `protected` | Nothing else keeps it, but it or its cluster matches `--keep`. The line gives the first `pattern` that matches it, or else the first that matches any of its cluster. |
| `family` | `abandoned` | These are the orphans: nothing refers to them, and all are older than the export. |
| | `too_recent` | A member has a `doubt`, which is `changed`, `vanished` or `maybe_moved`. |
| | `undecided` | A member couldn't be looked at again, or the disk failed or the tree was replaced during the survey. |
| `skipped` | | A link, a pipe, a socket or a device. These are never judged. |
| `unreadable` | | A part of the tree that couldn't be read. |
| `move` | `set_aside`, `restored` | The family moved. |
| | `held` | No record or pattern wants it, so it stays in DIR. |
| | `changed` | A member changed or went, so it stays. |
| | `taken` | Something is already at a member's destination, or a file or link is where a folder is needed. |
| | `failed` | Any other failure, which the line gives as `error`. That includes an unreadable part of DIR in which the family could have a member. |

With `--set-aside` or `--restore`, the summary ends with `moves` and `bytes_moved`.

It exits with 0 if all is well, with 1 if a family is abandoned or a record's path has no file, with 2
if an input is refused, and with 3 if something couldn't be read or the report couldn't be written. It's
3 as well if a family is `taken` or `failed`, if one is `changed` in a restore, or if setting aside was
withheld. After 2, nothing has moved.

## Before you delete anything
- Export every table that refers to the tree. Other files there, such as `.htaccess`, are orphans too,
  unless they match `--keep`.
- Heed a rule's warning, since the thumbnails that it was meant for are orphans. There's none for a rule
  that finds only some of its thumbnails, as with one mistyped choice, or for one that you left out.
- A `missing` record stops no move. One with no extension, or with two paths in it, keeps no photo.
- Only URLs are decoded, so the record `a%20b.jpg` is `missing` if its file is `a b.jpg`. That file is
  kept as a `lookalike`. Decode such paths in the export before you delete records.
- A record that leaves out folders only finds a file that's there and whose path ends exactly as its own
  does. `2019/a.jpg` doesn't keep `originals/2019/A.JPG` or `2019/06/a.jpg`, nor the thumbnails of a lost
  `originals/2019/a.jpg`. And if `2019/a.jpg` itself is there, it keeps nothing further down. An
  `outside` record's last name isn't decoded for this, or cut at a `?` or `#`.
- A record of a folder keeps nothing below it if the record is `outside` or leaves out folders, or if
  it's the tree's top.
- A record that names a thumbnail doesn't keep the other sizes once their original is lost, though one
  may be the best copy left. Otherwise a record of IMG_1.jpg could keep IMG_2.jpg.
- `..` in a record is resolved by its spelling, so one that follows a link may miss the file that Linux
  would open. A thumbnail that's named after a link is an orphan if no record uses that link, or if the
  record only reaches it by a link outside the tree, and then leads to no file.
- A `#fragment` is only cut from a URL, so a record with one needs its `--prefix`.
- Without `--rows`, an export that was cut off exactly between two rows looks whole.
- The report is as of each file's last look. It can't see a new record for an old, untouched file, and an
  original, a thumbnail or a link that arrives after the walk doesn't spare one.
- A folder's move is missed if its old files trace to records at its new path, something was then
  added to it or removed from it, even by a restore, and it holds no file with a `missing_or_deleted`
  record's name. So if staged/7 replaces live/7, both have a recorded 1.jpg and an upload follows, the
  rest there are orphans. Make a fresh export after a restore, as `export_and_survey` does.
- A whole tree that's swapped in between the export and the survey isn't noticed.
- Links inside a folder that the survey may not read aren't seen. Nor is a link's old target, if it
  has been removed or pointed elsewhere. Either way a record may have meant an abandoned file, so look
  into `unreadable` and `missing_or_deleted` records first.
- A link out of the tree makes its records `unreadable`, unless the variable `UPLOAD_DISKS` lists where
  it leads (with commas between several). The files there need a survey of their own, which can't see
  this tree's links, so a file that's only recorded by one is an orphan there. Give the target there, and
  not the link. Nor may the export or the rules be named by such a link.

## What's proved, and what's tested
These are proved of the survey's findings, before they're printed, for any export and whatever the disk
answers. Each says where its proof stops. That each look and each move goes to the right path, in a tree
that hasn't been replaced, is only tested.
- **Nothing new is an orphan.** A family is abandoned only if a second look at each of its files agrees
  with the walk's, and gives a modification time and a change time from before `--started`. The margin
  and the search for moved folders have claims on some of their steps, but as a whole they're only
  tested.
- **Recorded files and their thumbnails are kept.** No file in a family has a record's path, as written
  or as a decoded URL, or is a possible thumbnail of one, by any rule and any way of reading the two
  names. Reading the export, resolving and decoding its paths and reading the rules are only tested. So
  is keeping a file for any other reason: a link, a hard link, a lookalike, a record that leaves out
  folders or names one, a relative, or a thumbnail's thumbnail.
- **A file that matches `--keep` is never an orphan,** by any way of reading its path. Reading the patterns,
  which one a line gives, and just which other files are `protected` along with it, are only tested.
- **`--keep` makes no orphans, and splits no family.** Applying the patterns to a survey makes no file an
  orphan, each family that's left is the survey's own with all its members, and a file that was kept
  already keeps its verdict. That doesn't cover what the patterns bring back in a `--restore`, whose survey
  judges the tree that it leaves.
- **No file is left out.** Each file that the walk listed is kept or in a family. That the walk lists
  them all, how they're grouped, and that no more is kept than should be, are only tested.
- **Missing means looked for twice.** A file is only called missing if it isn't in the walk's listing,
  and a look after the walk found nothing there. For a URL, that goes for both paths, and one that's
  refused as too long counts as nothing. What's too long, the wait for `--settle`, and the choice between
  `missing` and `missing_or_deleted`, are only tested.
- **Each record has one verdict,** which follows from its own path, and one line is made for it, in the
  export's order. That each row of the CSV becomes a record, and which of a URL's two paths gives the
  verdict when it isn't missing, are only tested.
- **A short export gets no report.** None is written unless the export has as many records as `--rows`
  says, or without it, at least one. That a right count is accepted is only tested.
- **A failing disk makes no orphans.** No family is abandoned if the survey has noted an error other than
  a denied or invalid path. That each error is noted, and makes the run `incomplete`, is only tested.

These are proved of the moves:
- **Only orphans are set aside.** The files that are to leave are those of abandoned families, for which
  the first four rules above hold. None leaves if the export lacks the promised rows, a rule has a warning,
  or the survey has called anything `unreadable` or `undecided`.
- **A file is looked at on both sides of its move.** It only leaves if the latest look found the survey's
  inode, size and modification time, and only counts as moved if a look afterward does too. That the
  change time which is compared is the survey's, and putting back a file that fails, are only tested.
- **A family's move only succeeds if each member's does.** Undoing one that stops halfway is only tested.
- **A restore is only complete if each wanted file is back.** What's proved is that each file which was
  chosen had a move that reported no error, and that the other families stay. The rest of what makes DIR
  safe to delete is only tested: that all of DIR was read, that every file which a record or a pattern wants
  is chosen, that it really arrives in the tree, that the exit code is otherwise 3, and that the routine
  heeds it. So is leaving a family whole if part of DIR can't be read.
- **Without `--set-aside` or `--restore`, nothing on the disk changes.**

The compiler checks that the program has no call that writes or removes a file or renames over one, and
that it runs no other program. The limits in package.stet confine it to the tree, DIR and its inputs.
That each file is in the tree or in DIR after a kill, a power cut or a failing disk is only tested, by
simulation, and with real kills among 100,000 orphans.

The report's text, the warnings and the exit codes are only tested. The tests compare reports with a
plain model, make generated changes during and after the export, change the tree or fail the disk at each
file operation in turn, and run the built program on a real disk during uploads. They also run the routine
above, as it's printed, in bash and in dash. Denied folders, second disks and users other than root are only
simulated.

A million files take about 7 s and 500 MB, with a warm cache. That's 12 s and 800 MB if every record is
misspelled, and 13 s and 950 MB if every record is a URL that needs decoding. Three `--keep`
patterns add about half a second, and so does having links in the tree. It takes about twice as long if every
record names a thumbnail whose original is on another disk.
Setting a million files aside takes about 40 s and 700 MB, and restoring them 50 s and 600 MB. Each folder
that's made waits for the disk, so 100,000 of those take a minute.
