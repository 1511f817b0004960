# Reviews

The five bugs below were mended on 2027-01-09. README.md has the gaps that remain.

## 2027-01-08, after `--keep`
Two bugs. Every case below was run on the built program, with README.md's rule unless it gives another.

### 1. README.md's routine deletes wanted photos when the restore never ran
In bash, with README.md's commands as they're written:
1. The tree has `2019/a.jpg`, its thumbnail and an old `2019/b.jpg`. Only `a.jpg` has a record.
2. `export_and_survey --set-aside held-2027-01` moves `b.jpg`. Then add a record for `2019/b.jpg`.
3. Run `set -o noclobber`, as some people's `.bashrc` does, and then the block under "A month later".

**Right:** `b.jpg` comes back, or DIR stays. README.md says that the block deletes "only if that went well".

**Seen:** `held-2027-01` is deleted, and `b.jpg` is in neither place. Nothing is printed. The file `errors`
has `report.jsonl: cannot overwrite existing file`.

The photo is lost too if it's `errors` that can't be opened, and without `noclobber` if `report.jsonl` is a
link into a folder that's gone. A `report.jsonl` that belongs to another user wasn't tried. In dash, step 3
keeps DIR.

### 2. `--keep` makes an orphan in a restore
This is NOTES.md's third open question, but the ticket's "never" and rule 13 make no exception for it.
The tree has an old `x/p.png`, a `x/thumbs/p_200.jpg` from after the export began, and a broken link
`default.jpg -> x/p.jpg`. DIR has `x/p.jpg`. No record names any of them. Run `--restore DIR --keep x/p.jpg`.

**Right:** `x/p.png` isn't an orphan, since without `--keep` it's `too_recent`, with exit code 0.

**Seen:** it's `abandoned`, with exit code 1. That run sets nothing aside, so the harm is small.

### For the owner to decide
README.md or NOTES.md names most of these. None gives a warning or an exit code above 1.

A restore leaves a needed file `held`, so it goes when DIR is deleted:
- The pattern matches only some of the files: `--keep .htaccess` leaves `2019/.htaccess`, if the top has one.
- A link in the tree points to it, even a link that a pattern fits, such as `2019/.htaccess -> ../shared/ht`.
- Its record leads out of the tree by one link and back by another.
- The export was cut between two rows. Unlike `--set-aside`, `--restore` doesn't need `--rows`.
- `--restore A --restore B --all` ignores A, and exits with 0.

`--set-aside` moves a file that may be in use:
- `thumbs/placeholder_200.jpg`, under the routine's own `--keep placeholder.png`.
- `a-large.jpg`, if a rule has the mistyped choice `{s:small|lrage}` and `a-small.jpg` is there.
- The file of a near miss: `originals/2018/C.JPG` for the record `2018/c.jpg`, `2017/06/d.jpg` for
  `2017/d.jpg`, `originals/2015/thumbs/f_200.jpg` for a lost `2015/f.jpg`, and `originals/g1/1.jpg` for `g1`.
- Without `--prefix`, `2014/h.jpg` for a URL that ends in `2014/h.jpg#x`, and `2013/j k.jpg` for one whose
  path is `j%20k.jpg`.
- `thumbs/e_1600.jpg`, the best copy left, if the record names `thumbs/e_200.jpg` and the original is lost.
- A thumbnail that's named after a link which no record uses.
- `v1/p.jpg` for the record `cur/p.jpg`, if the link `cur` was pointed elsewhere after the export.
- An old file in a tree that was swapped in after the export.
- `live/7/2.jpg`, if `staged/7` replaced `live/7` after the export, both had the recorded `1.jpg`, and an
  upload followed. An earlier run that restores `live/7/.htaccess` by `--keep` does what the upload does.
- A file that a program has open, whose later writes then land in DIR.

And `--keep 'Photo #{n}.png'` is refused, though a rule's left side may be just that.

### Tried, with nothing wrong
- 4,000 random trees with links, hard links, URLs and misspelled records. Each was surveyed with and without
  patterns, which were checked against regular expressions, then set aside and restored by another export
  and other patterns. Every wanted file came back, and `--all` gave the first tree again.
- Patterns with commas, dashes, backslashes and bytes that aren't UTF-8, and malformed ones.
- Exports with a BOM, CRLF, a repeated column or header, or an open quote, and inputs from pipes.
- The farthest file times, a 6,000-byte path, a full disk for the report, and few open files allowed.
- 246,000 files: a survey (1.5 s, or 8 s with 200 patterns), a set-aside that was killed and run again, and
  two restores at once. No file was lost.

NFS, power cuts, second disks and users other than root weren't tried.

### What's called proved
`stet prove` still passed on a copy with five slips in it: a file's move back does nothing, a pattern wants
nothing back, an unreadable part of DIR leaves a restore complete, a file that can't be looked at again
leaves its family `too_recent`, and the run's outcome is `clean` whatever the survey's was. The committed
code has none of these.

## 2027-01-08, second review: links, second disks and failing calls
Three more bugs. The two above are still open. Every case was run on the built program, with README.md's rule
unless it gives another.

### 1. One link makes a survey of 100,000 photos take 11 GB
The tree has 100,000 files from `archive/2019/photos/IMG_000000.jpg` on, and the working link
`2019 -> archive/2019/photos`. Each has a record like `https://cdn.example/u/2019/IMG_000000.jpg?v=2`. The
rules file is empty. Run with `--prefix https://cdn.example/u/`.

**Right:** about 2.4 s and 270 MB, which it takes if the folder is `archive/old/photos` instead. README.md
gives 13 s and 950 MB for a million URLs that need decoding.

**Seen:** 35 s and 10,900 MB, though the counts are right. Half as many records took half the memory, so a
million would need about 100 GB, on the machine that takes the uploads.

Plain records do it too, with a link to a second disk and no `UPLOAD_DISKS`. With
`photos -> /DISK/photos/reviews`, 50,000 records like `photos/IMG_000000.jpg` took 27 s and 4,900 MB. With
`photos -> /DISK/disk2/reviews`, they took 0.9 s and 90 MB.

### 2. A recorded photo loses thumbnails if its original is reached by a link
**a.** The tree has `blobs/9f`, the links `2019/a.jpg -> ../blobs/9f` and `2020/b.jpg -> ../2019/a.jpg`, and
`2019/thumbs/a_200.jpg`. A record names `2020/b.jpg`. Another recorded photo has a thumbnail, so the rule gets
no warning.

**Right:** the thumbnail is kept, since the record leads to its original. README.md only makes it an orphan
"if no record uses that link", and this record does.

**Seen:** the record is `present`, but the thumbnail is `abandoned`, and `--set-aside` moves it. `--restore`
leaves it `held`, with exit code 0, so README.md's routine would delete it.

**b.** The rule is `{dir/}{name}.{ext:word} -> thumbs/{dir/}{name}_{width:digits}.jpg`. `2018` is a link to a
folder on a second disk, which has `a.jpg`. The tree has `thumbs/2018/a_200.jpg`, which a record names, and
`thumbs/2018/a_1600.jpg`.

**Right:** `a_1600.jpg` is `relative`, since a record names a thumbnail of its original, and that's still there.

**Seen:** it's `abandoned`, with exit code 1, even if `UPLOAD_DISKS` lists the disk.

### 3. A restore splits a family if its thumbnails' folder in DIR can't be read
DIR has `2019/b.jpg` and `2019/thumbs/b_200.jpg`, and a record names the first. Run `--restore DIR` under
`strace -f -P DIR/2019/thumbs -e inject=getdents64:error=EIO`, with DIR's absolute path. One `EACCES` on
opening that folder does the same.

**Right:** the family is `failed`, and stays whole (rule 11). NOTES.md says so of a family that "may have a
member there", though its next sentence leaves out this case, which is README.md's own layout.

**Seen:** `2019/b.jpg` moves alone, and is called `restored`. The harm is small: the exit code is 3, the folder
is named, and a second restore brings the thumbnail. But if it was `--keep placeholder.png` that wanted the
family, the second restore leaves `thumbs/placeholder_200.jpg` `held`, with exit code 0.

### For the owner to decide
None gives a warning or an exit code above 1.

- **A file that's set aside loses what guarded it.** An uploaded `shell.php` goes to DIR while `.htaccess`
  stays, and README.md's DIR is next to the tree, where a web server may serve it. And if the tree's top has
  mode 700, README.md's `mkdir` leaves the files open to every user.
- **Missing records stop no move.** The records `2019/b`, with no extension, and `2019/c.jpg,2019/d.jpg`, in
  one cell, are `missing`. All three photos are set aside, and a restore leaves them `held`.
- **A second disk's own survey,** which README.md advises, calls `9f.jpg` abandoned, though the recorded
  `2019/b.jpg` in the tree is a link to it.
- **What arrives after the walk spares nothing.** During the wait for `--settle`, a new original, a new
  thumbnail and a new link each arrived for an old, unrecorded file. All three old files were set aside.
- **A new `b.png` gets an old photo's thumbnail.** Its record restores the held `b.jpg` and `thumbs/b_200.jpg`.
- **`--restore` with DIR's parent** brings a recorded `2019/b.jpg` back as `2027-01/2019/b.jpg`.
- **A DIR that's moved during the run** still gets the files, even if it's now inside the tree.
- **A link that's denied just once,** while a restore reads the tree, leaves its record's file in DIR.

### Tried, with nothing else wrong
- 11,600 runs of `--set-aside` and `--restore`, with an error or a signal injected at each file system call in
  turn: `EIO`, `ESTALE`, `EACCES`, `EINTR` and SIGTERM, and where the disk changes, also `ENOSPC`, `EDQUOT`,
  `EXDEV`, `EROFS`, SIGINT and SIGHUP. About half had to link and unlink, as on NFS. No file was lost, no kept
  file moved, and nothing moved before an exit code of 2.
- 2,000 trees taken there and back, whose names had control characters, broken UTF-8, private-use characters
  and escapes, under relative, absolute and URL records, with 20 records of noise in each export.
- New folders whose twins are setgid, sticky, read-only or another user's, and a DIR on a second disk.
- A hundred `data:` records of 1 MB each, extreme times and margins, and closed or full standard streams.

A real NFS server, disks mounted inside the tree, power cuts and users other than root weren't tried. As the
issue asked, README.md's proved section wasn't checked again.
