# Reviews

## 2027-01-08, after `--keep`
Two bugs. Every case below was run on the built program, with README.md's rule unless it gives another.

### 1. README.md's routine deletes wanted photos when the restore never ran
In bash, with README.md's commands as they're written:
1. The tree has `2019/a.jpg`, its thumbnail and an old `2019/b.jpg`. Only `a.jpg` has a record.
2. `export_and_survey --set-aside held-2027-01` moves `b.jpg`. Then add a record for `2019/b.jpg`.
3. Run `set -o noclobber`, as some people's `.bashrc` does, and then the block under "A month later".

**Right:** `b.jpg` comes back, or DIR stays. README.md says that the block deletes "only if that went well".

**Seen:** `held-2027-01` is deleted, and `b.jpg` is in neither place. Nothing is printed. The file `errors`
has `report.jsonl: cannot overwrite existing file`.

The photo is lost too if it's `errors` that can't be opened, and without `noclobber` if `report.jsonl` is a
link into a folder that's gone. A `report.jsonl` that belongs to another user wasn't tried. In dash, step 3
keeps DIR.

### 2. `--keep` makes an orphan in a restore
This is NOTES.md's third open question, but the ticket's "never" and rule 13 make no exception for it.
The tree has an old `x/p.png`, a `x/thumbs/p_200.jpg` from after the export began, and a broken link
`default.jpg -> x/p.jpg`. DIR has `x/p.jpg`. No record names any of them. Run `--restore DIR --keep x/p.jpg`.

**Right:** `x/p.png` isn't an orphan, since without `--keep` it's `too_recent`, with exit code 0.

**Seen:** it's `abandoned`, with exit code 1. That run sets nothing aside, so the harm is small.

### For the owner to decide
README.md or NOTES.md names most of these. None gives a warning or an exit code above 1.

A restore leaves a needed file `held`, so it goes when DIR is deleted:
- The pattern matches only some of the files: `--keep .htaccess` leaves `2019/.htaccess`, if the top has one.
- A link in the tree points to it, even a link that a pattern fits, such as `2019/.htaccess -> ../shared/ht`.
- Its record leads out of the tree by one link and back by another.
- The export was cut between two rows. Unlike `--set-aside`, `--restore` doesn't need `--rows`.
- `--restore A --restore B --all` ignores A, and exits with 0.

`--set-aside` moves a file that may be in use:
- `thumbs/placeholder_200.jpg`, under the routine's own `--keep placeholder.png`.
- `a-large.jpg`, if a rule has the mistyped choice `{s:small|lrage}` and `a-small.jpg` is there.
- The file of a near miss: `originals/2018/C.JPG` for the record `2018/c.jpg`, `2017/06/d.jpg` for
  `2017/d.jpg`, `originals/2015/thumbs/f_200.jpg` for a lost `2015/f.jpg`, and `originals/g1/1.jpg` for `g1`.
- Without `--prefix`, `2014/h.jpg` for a URL that ends in `2014/h.jpg#x`, and `2013/j k.jpg` for one whose
  path is `j%20k.jpg`.
- `thumbs/e_1600.jpg`, the best copy left, if the record names `thumbs/e_200.jpg` and the original is lost.
- A thumbnail that's named after a link which no record uses.
- `v1/p.jpg` for the record `cur/p.jpg`, if the link `cur` was pointed elsewhere after the export.
- An old file in a tree that was swapped in after the export.
- `live/7/2.jpg`, if `staged/7` replaced `live/7` after the export, both had the recorded `1.jpg`, and an
  upload followed. An earlier run that restores `live/7/.htaccess` by `--keep` does what the upload does.
- A file that a program has open, whose later writes then land in DIR.

And `--keep 'Photo #{n}.png'` is refused, though a rule's left side may be just that.

### Tried, with nothing wrong
- 4,000 random trees with links, hard links, URLs and misspelled records. Each was surveyed with and without
  patterns, which were checked against regular expressions, then set aside and restored by another export
  and other patterns. Every wanted file came back, and `--all` gave the first tree again.
- Patterns with commas, dashes, backslashes and bytes that aren't UTF-8, and malformed ones.
- Exports with a BOM, CRLF, a repeated column or header, or an open quote, and inputs from pipes.
- The farthest file times, a 6,000-byte path, a full disk for the report, and few open files allowed.
- 246,000 files: a survey (1.5 s, or 8 s with 200 patterns), a set-aside that was killed and run again, and
  two restores at once. No file was lost.

NFS, power cuts, second disks and users other than root weren't tried.

### What's called proved
`stet prove` still passed on a copy with five slips in it: a file's move back does nothing, a pattern wants
nothing back, an unreadable part of DIR leaves a restore complete, a file that can't be looked at again
leaves its family `too_recent`, and the run's outcome is `clean` whatever the survey's was. The committed
code has none of these.
