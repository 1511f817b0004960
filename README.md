# upload-survey

A shop keeps its customers' photos on disk and their paths in a database, and over the years the two drift
apart. This program compares the folder of uploads with an export of the database. It reports the photos
that are missing, the files that nobody refers to, and the cases that are too recent to judge. Uploads can
continue while it runs.

It can also set the unwanted files aside in another folder, and put back the ones that turn out to be
wanted. Otherwise it only reads names and metadata, and it never deletes a file.

## A first example
Build the program on Linux with `stet build -o upload-survey`. These commands then make two photos with a
thumbnail each, and an export that only has the cat:

```sh
mkdir -p demo/uploads/thumbs
touch demo/uploads/cat.jpg demo/uploads/thumbs/cat_200.jpg
touch demo/uploads/dog.jpg demo/uploads/thumbs/dog_200.jpg
echo '{name}.jpg -> thumbs/{name}_{width:digits}.jpg' > demo/rules

sleep 3  # Only files that are older than the export are judged.
now=$(date -u +%FT%TZ)
printf 'id,path\n1,cat.jpg\n' > demo/export.csv
./upload-survey demo/uploads demo/export.csv demo/rules --started "$now" --finished "$now" --margin 0s
```

The report says that the cat's photo and its thumbnail are in use, and that the dog's are `abandoned`:

```json
{"kind":"record","verdict":"present","path":"cat.jpg","line":2,"id":"1"}
{"kind":"file","verdict":"referenced","path":"cat.jpg","line":2,"id":"1"}
{"kind":"file","verdict":"thumbnail","path":"thumbs/cat_200.jpg","line":2,"id":"1"}
{"kind":"family","verdict":"abandoned","files":[{"path":"dog.jpg","bytes":0},{"path":"thumbs/dog_200.jpg","bytes":0}]}
{"kind":"summary","outcome":"drifted","records":{"present":1},"files":{"referenced":1,"thumbnail":1},"families":{"abandoned":1}}
```

The exit code is 1, since the disk and the database have drifted. Nothing has moved.

## The words that are used here
The code uses them in the same way.

- The **tree** is the folder of uploads, with all that's below it. The **walk** is the program's pass over it.
- A **record** is one row of the export. Its **way** is the symbolic links that its path passes to reach a file.
- A **rule** says how a **thumbnail** is named after its **original**.
- A thumbnail's **relatives** are its original and that original's other thumbnails.
- A **lookalike** is a file that a record doesn't lead to, but may have meant.
- A file is **kept** if there's any reason to think that it's in use, and otherwise it's a **stray**.
- A **family** is a group of strays that the rules join, such as a photo and its thumbnails. A family is
  judged as one and moved as one.
- An **orphan** is a file in an `abandoned` family, which is one whose files are all older than the export.
- A **cluster** is a group of files that the rules join, whether or not they're kept. It may hold several
  families.
- The **holding folder** is where orphans are set aside. The options and the messages call it `DIR`. Its
  files form families too.

## Surveying a real shop
This routine is for a shop whose tree is `uploads`, and whose records are in the SQLite database `shop.db`.
Put in your own names, rule and query. It notes the time on each side of the export, counts the rows in the
export's own transaction, and names the shop's own files with `--keep`:

```sh
echo '{dir/}{name}.{ext:word} -> {dir/}thumbs/{name}_{width:digits}.jpg' > rules

export_and_survey() {
  started=$(date -u +%FT%TZ)
  rows=$(sqlite3 -bail -csv shop.db 'begin' 'select count(*) from review_photos' \
    '.headers on' '.once export.csv' 'select id, path from review_photos' 'commit') || return 2
  finished=$(date -u +%FT%TZ)
  {
    ./upload-survey uploads export.csv rules --started "$started" --finished "$finished" \
      --keep '{dir/}.htaccess' --keep '{dir/}index.html' --keep placeholder.png \
      --rows "$rows" "$@"
    return
  } > report.jsonl
  return 2  # report.jsonl couldn't be opened. Bash would give 1, as if the survey had run.
}

export_and_survey
grep '"verdict":"abandoned"' report.jsonl
```

| Option | What it does |
|-|-|
| `--started TIME`, `--finished TIME` | These say when the export began and ended, and both are required. |
| `--rows N` | The export is refused unless it has exactly this many records. Without it, only an export with no records is refused, which `--rows 0` allows. |
| `--prefix TEXT` | This is what records put before a path, such as `https://cdn.example/u/` or `local:`. It can be repeated. |
| `--keep PATTERN` | Each regular file whose whole path in the tree matches is kept, and so is its cluster, whatever their age. It can be repeated. |
| `--margin 10m` | Files that changed this shortly before the export are too recent as well. Make it longer than an upload can wait for its record, plus any difference between the clocks. |
| `--settle 30s` | If files are missing, the survey waits until this long after the export before it looks again. |
| `--set-aside DIR` | After the survey, each `abandoned` family is moved to the same paths in the holding folder. It needs `--rows`. |
| `--restore DIR` | Before the survey, a family in the holding folder is put back if it has a member which would be `referenced`, `thumbnail`, `relative` or `lookalike` in the tree, or which would be in the cluster of a `--keep` match there. |
| `--all` | With `--restore`, every family is put back. |

### The export
The export is CSV with the columns `id` and `path`. Paths are relative to the tree, or absolute.

A record is a URL if the prefix that fits it contains `://`. If its path as written has no file, what
follows the prefix is cut at the first `?` or `#`, and its escapes are decoded once. A `+` or a stray `%`
stays. The thumbnails of both paths are kept, and the report shows the path as it was exported. A URL's
path that's too long for a file's name simply has no file.

A record that leads to no file keeps each file whose path ends with a slash and the record's whole path
in the tree, so `2019/a.jpg` keeps `originals/2019/a.jpg`. If the record's path is outside the tree, its last
name is enough. A record of a folder keeps every file below it, unless it's the tree's top. All those files
are lookalikes if no surer verdict applies, and so are their thumbnails and relatives.

### The rules
The rules file has a line `ORIGINAL -> THUMBNAIL` for each way of naming a thumbnail. A line that
starts with `#` is a comment. A placeholder that's on both sides has the same value on both.

| Placeholder | Matches |
|-|-|
| `{name}` | anything but a slash |
| `{dir/}` | any number of folders, even none |
| `{width:digits}` | digits |
| `{ext:word}` | ASCII letters and digits |

A placeholder can also list its choices, as in `{size:small|large}`. Spaces there count, and so does
case. Anything outside braces stands for itself, even `*`.

Every way of reading a name is tried, so use the narrowest placeholder that fits. Five plain ones in
a row can take a quarter of a second on a name that's full of underscores.

A rule gets a warning on standard error, with its line number, if no file in the tree is a thumbnail by
it of another file there or of a recorded path. The report and the exit code stay the same, unless
it stops `--set-aside`.

### The shop's own files
A `--keep` pattern is written like one side of a rule, such as `{dir/}.htaccess` or `tmp/{dir/}{name}`, and
is refused if a side would be. A match keeps its whole cluster, even if it's kept for another reason
itself. A pattern that `matches no file` in the tree gets a warning, which changes neither the report nor
the exit code, and stops no move.

## Clearing out orphans
Read [the warnings](#what-can-cost-or-expose-a-file) first. Then hold the orphans for a month before you
delete them. Use a new holding folder each time, on the tree's file system but outside the tree, in a place
that the web server doesn't serve and that other users can't read:

```sh
mkdir held-2027-01
export_and_survey --set-aside held-2027-01
```

A month later, put back whatever a fresh export or a pattern wants, and delete the rest only if that restore
ends with exit code 0 or 1. Any warning keeps the folder, since a mistyped rule or pattern leaves wanted files
there, so drop a pattern that you no longer need:

```sh
restore_and_delete() {
  said=$(export_and_survey --restore "$1" 2>&1 && echo 'exit code 0' || echo "exit code $?")
  case $said in
    *warning*) ;;
    *'exit code '[01]) rm -r "$1"; return ;;
  esac
  printf '%s is kept, since the restore gave:\n%s\n' "$1" "$said" >&2
  return 1
}

restore_and_delete held-2027-01
```

To undo it all instead, run `export_and_survey --restore held-2027-01 --all`. That also mends a run that
was killed, which may have left one family on both sides.

Nothing is set aside if the survey is `incomplete` or a rule gets a warning. A family moves whole or not at
all, and one that can't move doesn't stop the others. If a member is changed, replaced or removed before its
move, its family ends up in the tree. Should a new upload or a failing disk keep a move from being undone,
the family is `failed`, and standard error names the file.

Files are renamed and never copied, so they keep their modification time, owner and permissions. A restored
file counts as changed until the next export. No move follows a link below the top of the tree or of the
holding folder. Emptied folders stay, and a kill can leave an empty one named `.upload-survey-` and a number.

## What can cost or expose a file
The worst come first.

### Before you delete any orphan
A file that's in use can be called an orphan in each of these cases. A restore makes the same mistakes, so
they apply to what's in the holding folder too.

**The export or the rules may leave something out.**
- Export every table that refers to the tree. Other files there, such as `.htaccess`, are orphans too,
  unless they match `--keep`.
- Without `--rows`, an export that was cut off exactly between two rows looks whole.
- Heed a rule's warning, since the thumbnails that it was meant for are orphans. There's no warning for a
  rule that finds only some of its thumbnails, as with one mistyped choice, or for one that you left out.

**The tree or the database may have changed.**
- A whole tree that's swapped in between the export and the survey isn't noticed.
- A folder that was moved after the export began is usually noticed, and its files are then too recent. But
  the move can be missed once something has been added to the folder or removed from it, even by a restore,
  if an old file in it traces to a record at its new path. Its other old files are then orphans:
  - `staged/7` replaces `live/7`, both have a recorded `1.jpg`, and an upload follows.
  - `old/7` moves to `7`, the export has `old/7/a.jpg` and `7/b.jpg`, and an upload follows. `7/a.jpg` is
    kept as a lookalike, but the unrecorded `7/c.jpg` is `abandoned`.
  - Under a rule that drops folders, a recorded thumbnail keeps its original as a `relative` wherever that
    goes, and so can hide the move of its folder.
- The report is as of each file's last look. It can't see a new record for an old, untouched file, and an
  original, a thumbnail or a link that arrives after the walk doesn't spare one.

**A record may not quite lead to its file.**
- A `missing` record stops no move. One with no extension, or with two paths in it, keeps no photo.
- A record that leaves out folders only finds a file that's there and whose path ends exactly as its own
  does. `2019/a.jpg` doesn't keep `originals/2019/A.JPG` or `2019/06/a.jpg`, nor the thumbnails of a lost
  `originals/2019/a.jpg`. And if `2019/a.jpg` itself is there, it keeps nothing further down. An
  `outside` record's last name isn't decoded for this, or cut at a `?` or `#`.
- A record of a folder keeps nothing below it if the record is `outside` or leaves out folders, or if
  it's the tree's top.
- A record that names a thumbnail doesn't keep the other sizes once their original is lost, though one
  may be the best copy left. Otherwise a record of IMG_1.jpg could keep IMG_2.jpg.
- A `#fragment` is only cut from a URL, so a record with one needs its `--prefix`.

**A link may hide a file's use.**
- Links inside a folder that the survey may not read aren't seen. Nor is a link's old target, if it
  has been removed or pointed elsewhere. In either case a record may have meant an abandoned file, so look
  into `unreadable` and `missing_or_deleted` records first.
- A link out of the tree makes its records `unreadable`, unless the variable `UPLOAD_DISKS` lists where
  it leads (with commas between several). The files there need a survey of their own, which can't see
  this tree's links, so a file that's only recorded by one is an orphan there. Give the target there, and
  not the link. Nor may the export or the rules be named by such a link.
- The survey reads no link that's outside the tree. So a thumbnail that's named after a link in the tree is
  an orphan if a record only reaches that link by one outside, and then leads to no file.
- A thumbnail that's named after a link is also an orphan if no record uses that link.
- `..` in a record is resolved by its spelling, so one that follows a link may miss the file that Linux
  would open.

### Before you delete the holding folder
- A restore leaves a needed file there if only a link points to it, if its record's way leaves the tree and
  comes back to it, or if a link on that way is denied just then.
- It also leaves one that a pattern misses while matching another file, as `.htaccess` misses
  `2019/.htaccess`, and one whose record was cut from an export without `--rows`.
- Give `--restore` only once, since only the last one counts.
- A program that had a file open when it was set aside goes on writing to it in the holding folder, and
  that isn't noticed.

### Before you set orphans aside
- On NFS, pause uploads. It can't rename without replacing, so there a file is linked and then unlinked, and
  an upload that replaces the file just then is lost. A kill between the two steps leaves both names.
- A file in the holding folder loses the `.htaccess` and the permissions of the tree's top that guarded it.
  A new folder on either side gets the permissions of its twin on the other, and its owner where that's
  allowed, but not its default ACL.
- A write in the instant before a move isn't noticed if it keeps the size and the modification time.
- Don't move the holding folder during a run, since files still go there.
- A power cut can leave a file on both sides, and its family is then `taken` until you remove one name.

### Before you restore
- A restore goes by names, so a new `b.png` gets the held thumbnails of an old `b.jpg`.
- Give `--restore` the holding folder itself. Its parent restores to the wrong paths.
- Make a fresh export after a restore, as `export_and_survey` does, since a restore can hide a folder's move.

### Before you delete a record
- Only URLs are decoded, so the record `a%20b.jpg` is `missing` if its file is `a b.jpg`. That file is
  kept as a `lookalike`. Decode such paths in the export first.

## The report
Each line is a JSON object with a `kind`. The last is the `summary`, which counts the verdicts. A name
that isn't UTF-8 is written as `{"hex":"…"}`. Here are some lines that the first example doesn't have:

```json
{"kind":"record","verdict":"missing","path":"2019/a.png","line":2,"id":"17"}
{"kind":"file","verdict":"protected","path":"2019/.htaccess","pattern":"{dir/}.htaccess"}
{"kind":"move","verdict":"restored","files":[{"path":"a.jpg","bytes":3}]}
```

| Kind | Verdict | Meaning |
|-|-|-|
| `record` | `present` | Its file is there. |
| | `appeared` | Its file arrived during the survey. |
| | `missing` | Its file was already gone when the export began. |
| | `missing_or_deleted` | Its file is gone, but its folder has changed or may have been moved recently, or the path has a link in it. See whether the record still exists. |
| | `not_a_file` | Its path is a folder, a pipe or a device. |
| | `outside` | Its path doesn't lead into the tree. It may need a `--prefix`. |
| | `blank` | Its path is empty. |
| | `unreadable` | Its path couldn't be looked up. |
| `file` (kept) | `referenced` | A record leads to it. |
| | `thumbnail` | A record leads to one of its possible originals, even a missing one, or through one that's a link. |
| | `relative` | A record names a thumbnail of it, or of its original if that's still there, or may be behind a link that the survey can't see through. |
| | `lookalike` | A record may have meant it, with another prefix, case or encoding, by a broken link, or by a part of its path. Such a file's thumbnails and relatives count too. |
| | `behind_link` | A link leads to it, or to a folder above it. Such a file's thumbnails and relatives count too. |
| | `protected` | Nothing else keeps it, but it or its cluster matches `--keep`. The line gives the first `pattern` that matches it, or else the first that matches any of its cluster. |
| `family` | `abandoned` | These are the orphans: nothing refers to them, and all are older than the export. |
| | `too_recent` | A member has a `doubt`, which is `changed`, `vanished` or `maybe_moved`. |
| | `undecided` | A member couldn't be looked at again, or the disk failed or the tree was replaced during the survey. |
| `skipped` | | It's a link, a pipe, a socket or a device. These are never judged. |
| `unreadable` | | This part of the tree couldn't be read. |
| `move` | `set_aside`, `restored` | The family moved. |
| | `held` | No record or pattern wants it, so it stays in the holding folder. |
| | `changed` | A member changed or went, so it stays. |
| | `taken` | Something is already at a member's destination, or a file or link is where a folder is needed. |
| | `failed` | Something else failed, and the line gives the `error`. That may be an unreadable part of the holding folder in which the family could have a member. |

With `--set-aside` or `--restore`, the summary ends with `moves` and `bytes_moved`.

The program exits with 0 if all is well, with 1 if a family is abandoned or a record's path has no file, with 2
if an input is refused, and with 3 if something couldn't be read or the report couldn't be written. It's
3 as well if a family is `taken` or `failed`, if one is `changed` in a restore, or if setting aside was
withheld. After 2, nothing has moved.

## Before you delete anything
- Export every table that refers to the tree. Other files there, such as `.htaccess`, are orphans too,
  unless they match `--keep`.
- Heed a rule's warning, since the thumbnails that it was meant for are orphans. There's none for a rule
  that finds only some of its thumbnails, as with one mistyped choice, or for one that you left out.
- A `missing` record stops no move. One with no extension, or with two paths in it, keeps no photo.
- Only URLs are decoded, so the record `a%20b.jpg` is `missing` if its file is `a b.jpg`. That file is
  kept as a `lookalike`. Decode such paths in the export before you delete records.
- A record that leaves out folders only finds a file that's there and whose path ends exactly as its own
  does. `2019/a.jpg` doesn't keep `originals/2019/A.JPG` or `2019/06/a.jpg`, nor the thumbnails of a lost
  `originals/2019/a.jpg`. And if `2019/a.jpg` itself is there, it keeps nothing further down. An
  `outside` record's last name isn't decoded for this, or cut at a `?` or `#`.
- A record of a folder keeps nothing below it if the record is `outside` or leaves out folders, or if
  it's the tree's top.
- A record that names a thumbnail doesn't keep the other sizes once their original is lost, though one
  may be the best copy left. Otherwise a record of IMG_1.jpg could keep IMG_2.jpg.
- `..` in a record is resolved by its spelling, so one that follows a link may miss the file that Linux
  would open. A thumbnail that's named after a link is an orphan if no record uses that link, or if the
  record only reaches it by a link outside the tree, and then leads to no file.
- A `#fragment` is only cut from a URL, so a record with one needs its `--prefix`.
- Without `--rows`, an export that was cut off exactly between two rows looks whole.
- The report is as of each file's last look. It can't see a new record for an old, untouched file, and an
  original, a thumbnail or a link that arrives after the walk doesn't spare one.
- A folder's move is missed if its old files trace to records at its new path, something was then
  added to it or removed from it, even by a restore, and it holds no file with a `missing_or_deleted`
  record's name. So if staged/7 replaces live/7, both have a recorded 1.jpg and an upload follows, the
  rest there are orphans. Make a fresh export after a restore, as `export_and_survey` does.
- A whole tree that's swapped in between the export and the survey isn't noticed.
- Links inside a folder that the survey may not read aren't seen. Nor is a link's old target, if it
  has been removed or pointed elsewhere. Either way a record may have meant an abandoned file, so look
  into `unreadable` and `missing_or_deleted` records first.
- A link out of the tree makes its records `unreadable`, unless the variable `UPLOAD_DISKS` lists where
  it leads (with commas between several). The files there need a survey of their own, which can't see
  this tree's links, so a file that's only recorded by one is an orphan there. Give the target there, and
  not the link. Nor may the export or the rules be named by such a link.

## What's proved, and what's tested
What's proved holds for any export, and whatever the disk answers. What's only tested has been tried on many
cases. Each point below says where its proof stops. For all of them, it's only tested that each look and each
move goes to the right path, in a tree that hasn't been replaced.

These are proved of the survey's findings, before they're printed:
- **Nothing new is an orphan.** A family is abandoned only if a second look at each of its files agrees
  with the walk's, and gives a modification time and a change time from before `--started`. The margin
  is only tested as a whole. So is the search for moved folders, which misses the moves that are listed
  above.
- **Recorded files and their thumbnails are kept.** No file in a family has a record's path, as written
  or as a decoded URL, or is a possible thumbnail of one, by any rule and any way of reading the two
  names. Reading the export, resolving and decoding its paths and reading the rules are only tested. So
  is keeping a file for any other reason: a link, a hard link, a lookalike, a record that leaves out
  folders or names one, a relative, or a thumbnail's thumbnail.
- **A file that matches `--keep` is never an orphan,** by any way of reading its path. Reading the patterns,
  which one a line gives, and just which other files are `protected` along with it, are only tested.
- **`--keep` makes no orphans, and splits no family.** Applying the patterns to a survey makes no file an
  orphan, each family that's left is the survey's own with all its members, and a file that was kept
  already keeps its verdict. That doesn't cover what the patterns bring back in a `--restore`, whose survey
  judges the tree that it leaves.
- **No file is left out.** Each file that the walk listed is kept or in a family. That the walk lists
  them all, how they're grouped, and that no more is kept than should be, are only tested.
- **Missing means looked for twice.** A file is only called missing if it isn't in the walk's listing,
  and a look after the walk found nothing there. For a URL, that goes for both paths, and one that's
  refused as too long counts as nothing. What's too long, the wait for `--settle`, and the choice between
  `missing` and `missing_or_deleted`, are only tested.
- **Each record has one verdict,** which follows from its own path, and one line is made for it, in the
  export's order. That each row of the CSV becomes a record, and which of a URL's two paths gives the
  verdict when it isn't missing, are only tested.
- **A short export gets no report.** None is written unless the export has as many records as `--rows`
  says, or without it, at least one. That a right count is accepted is only tested.
- **A failing disk makes no orphans.** No family is abandoned if the survey has noted an error other than
  a denied or invalid path. That each error is noted, and makes the run `incomplete`, is only tested.

These are proved of the moves:
- **Only orphans are set aside.** The files that are to leave are those of abandoned families, for which
  the first four rules above hold. None leaves if the export lacks the promised rows, a rule has a warning,
  or the survey has called anything `unreadable` or `undecided`.
- **A file is looked at on both sides of its move.** It only leaves if the latest look found the survey's
  inode, size and modification time, and only counts as moved if a look afterward does too. That the
  change time which is compared is the survey's, and putting back a file that fails, are only tested.
- **A family's move only succeeds if each member's does.** Undoing one that stops halfway is only tested.
- **A restore is only complete if each wanted file is back.** What's proved is that each file which was
  chosen had a move that reported no error, and that the other families stay. The rest of what makes the
  holding folder safe to delete is only tested: that all of it was read, that every file which a record or a
  pattern wants is chosen, that it really arrives in the tree, that the exit code is otherwise 3, and that
  the routine heeds it. So is leaving a family whole if part of the folder can't be read.
- **Without `--set-aside` or `--restore`, nothing on the disk changes.**

The compiler checks that the program has no call that writes or removes a file or renames over one, and
that it runs no other program. The limits in package.stet confine it to the tree, the holding folder and
its inputs. That each file is in one of those two after a kill, a power cut or a failing disk is only
tested, by simulation, and with real kills among 100,000 orphans.

The report's text, the warnings and the exit codes are only tested. The tests compare reports with a
plain model, make generated changes during and after the export, change the tree or fail the disk at each
file operation in turn, and run the built program on a real disk during uploads. They also run the first
example and the routine, as they're printed, in bash and in dash. Denied folders, second disks and users other
than root are only simulated.

## Time and memory
A million files take about 7 s and 500 MB, with a warm cache. That's 12 s and 800 MB if every record is
misspelled, and 13 s and 950 MB if every record is a URL that needs decoding. Three `--keep`
patterns add about half a second, and so does having links in the tree. It takes about twice as long if every
record names a thumbnail whose original is on another disk.
Setting a million files aside takes about 40 s and 700 MB, and restoring them 50 s and 600 MB. Each folder
that's made waits for the disk, so 100,000 of those take a minute.

## Which module does what
All of these are in src/, in about the order that a run uses them.

| Modules | Their job |
|-|-|
| main | It reads and checks the inputs, runs the job, and states the promises that are proved of a whole run. |
| export | It reads the records, and says where in the tree each one points. |
| pattern, naming | They read the patterns and the rules, and match paths against them. |
| survey | It takes a survey's steps in order. |
| tree | It walks the tree and looks at paths. |
| records | It gives each record its verdict. |
| trace | It decides why each file is kept, and groups the strays into families. |
| evidence, references, nodes | They hold what's traced, and find the paths that the records lead to. |
| thumbnail_graph, graph | They tie those paths to their thumbnails and relatives. |
| loose_paths, spelling, partial_paths | They find the lookalikes. |
| links | It follows paths through the tree's links, and says which search is for what. |
| linked_originals, server_view, unseen | They look for originals behind links, and work out where files that weren't seen could be. |
| families, timing, moved_folders | They judge whether a family is old enough to be abandoned. |
| protection | It applies `--keep`. |
| restore_plan | It chooses the families that a restore puts back. |
| family_moves, file_moves | They move whole families and single files. Only file_moves changes the disk. |
| report | It prints the report, and chooses the exit code. |

A module's own tests are beside it. Those in src/scenes/ run the whole program on a simulated machine, with
a file for each subject and their helpers in support/. The scripts in test/ run the built program on a real
disk. `stet prove --thorough` proves the claims, and `stet test --thorough --scripts` runs all of the tests.
