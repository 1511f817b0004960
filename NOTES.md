# Notes

## Open questions
SPEC.md is a brief, so the formats and options are this program's own. These choices matter most:
- **Is a file missing if it may have been deleted along with its record, after the export?** One
  export can't tell. If its folder has changed since the export began, or a folder above it and that
  one's parent both have, the verdict is `missing_or_deleted`, and otherwise `missing`. In a busy
  folder, expect the first.
- **What is the finish time for?** A record may be written before its file, so the second look for
  missing files waits until the export has been finished for `--settle`.
- **Is an original an orphan if only its thumbnail is referenced?** It's kept, with its other
  thumbnails, since it can't be made again.
- **Has a file changed if its folder was moved?** It's taken to have. Linux doesn't record moves,
  so they're inferred from the folders' times, which can miss one. If staged/7 replaces live/7, both
  have a 1.jpg that's recorded, and an upload follows, then the other old files there are abandoned.
  Sparing every busy folder in a busy parent would close that gap, but hide the orphans there. A whole
  tree that's swapped in between the export and the survey isn't noticed either.
- **Should a record whose path is denied keep every family from being abandoned?** It doesn't, since one
  private folder would then hide all the orphans. But a link that the survey can't see could lead that
  record to any file. The exit code is 3.
- **Should a `missing_or_deleted` record do so?** It doesn't, since they're common. But if it was a link
  that has since been removed, the link's old target is abandoned.
- **If a record names a thumbnail whose original is lost, are the other sizes orphans?** They are,
  though one may be the best copy left. Keeping them would also keep IMG_2.jpg for a record of IMG_1.jpg,
  under a rule that ends in `_{width:digits}.jpg`.
- **How far does a record reach?** These files are abandoned, though a shop could mean them: one that a
  record reaches by `..` after a link, and a thumbnail that's named after a link which no record uses.

## Rules that must always hold
1. Nothing that was created or changed after the export began is called an orphan.
2. A file that a record leads to, as a path or as a URL, is never called missing or an orphan.
3. A thumbnail is kept whenever any of its possible originals is referenced.
4. No file is called missing until it has been looked for again after the walk, at both of a URL's
   paths.
5. Every record gets exactly one verdict.
6. What couldn't be read is reported as such, and never as missing or abandoned.
7. The survey changes nothing on the disk.
8. An export that doesn't have the promised number of records gets no report.

## Other rules
- Two seconds are always added to `--margin`, since file systems round times down.
- Any error but a denied or invalid path counts as a failing disk, and no family is then abandoned.
- So does a tree that's moved or replaced during the survey. It's reported as `unreadable`, with an empty path.
- A file whose time is in the future is too recent.
- An export is refused whole if a row is malformed, or if it doesn't end with a line break.
- `--rows` counts records, and not the header or blank lines. `--rows 0` still needs the header, and then
  every old file is an orphan.
- The survey is refused if the export's file was last written before `--started`, or if `--finished`
  is in the future, by more than the margin.
- Each row is a record, even if its id or path is repeated. A kept file names just one of its records.
- `.`, `..` and extra slashes in a record's path are resolved by their spelling. The longest prefix
  that fits is used. One that doesn't end in punctuation only fits if a slash comes next.
- A URL's decoded path isn't tried if it leaves the tree or holds a NUL. If the path as written has a
  file, a file at the decoded path is kept with its kin as `lookalike`.
- A URL with a file at neither path gets the first verdict that either has, of `unreadable`,
  `not_a_file`, `missing_or_deleted` and `missing`. So it's `unreadable` if its photo is lost and its
  query is too long for a file's name. If the path as written is denied or fails, and the verdict doesn't
  show that, the path gets an `unreadable` line.
- Lookalikes are sought for a record that has no file as it's written, or whose path has `%`, `+` or `?`
  in it. They may differ by case, accents in UTF-8 or Latin-1, a URL's escapes and query, `+` for a
  space, spaces at the ends, and backslashes, and may lack the record's leading folders. The tree's links
  are followed too, even if they're broken.
- The search for a path with more leading folders compares names exactly, and tries both of a URL's
  paths. It's made for `not_a_file` and `unreadable` records too.
- A record also names the folder that it reaches by a link, or in another case on a disk that ignores
  it. A URL names a folder at either of its paths. `lookalike` is reported before `behind_link`.
- A hard link to a referenced file counts as referenced. An empty file counts as present.
- A thumbnail of a thumbnail is kept. An unreferenced original isn't kept by sharing a thumbnail with
  a referenced one.
- Rules are case-sensitive, and an empty rules file means that there are no thumbnails.
- For a rule's warning, a file doesn't count as its own thumbnail, even if it's recorded. A recorded path is
  one in the tree, so an `outside` record doesn't count.
- A rule is refused if no value of a placeholder fits both sides, as with `{dir/}` and `{dir}`.
- A folder may have been moved if it and its parent have both changed since the export began. It's
  cleared if its last change was to its entries, and an old file below it traces to a record's
  own path, and not just to a hard link. It isn't cleared if an unreferenced file below it has the
  same name as the file of a `missing_or_deleted` record, even if a part of its path keeps that file.
- The walk enters other disks that are mounted in the tree.
