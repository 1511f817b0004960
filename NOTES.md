# Notes
README.md explains the words that are used here. DIR is the holding folder.

## Rules that must always hold
1. Nothing that was created or changed after the export began is called an orphan.
2. A file that a record leads to, as a path or as a URL, is never called missing or an orphan.
3. A thumbnail is kept whenever a record leads to or through any of its possible originals, as far as the
   links in the tree show. The survey reads no link outside the tree.
4. No file is called missing until it has been looked for again after the walk, at both of a URL's
   paths.
5. Every record gets exactly one verdict.
6. What couldn't be read is reported as such, and never as missing or abandoned.
7. Without `--set-aside` or `--restore`, nothing on the disk changes.
8. An export that doesn't have the promised number of records gets no report. A run that's refused
   moves nothing.
9. No file is ever lost, overwritten or altered. Even if the run is killed or the disk fails, each is in
   the tree or in DIR, where `--restore` finds it.
10. A finished run has set aside only files that nothing refers to and that haven't changed since the
    export began.
11. A family moves whole or not at all, with or without `--keep`, and no move follows a link below the top
    of either folder.
12. A file that matches a `--keep` pattern is never called an orphan or set aside, nor is any of its cluster.
13. `--keep` never makes an orphan of a file that wouldn't be one without it. After a restore, that's
    said of the tree that the restore leaves, which is the one that its survey judges.
14. README.md's routine never deletes DIR unless a restore has just brought back everything that's wanted.

## Other rules

### Inputs
- An export is refused whole if a row is malformed, or if it doesn't end with a line break.
- Each row is a record, even if its id or path is repeated. The header and blank lines don't count for
  `--rows`. `--rows 0` still needs the header, and then every old file is an orphan.
- The survey is refused if the export's file was last written before `--started`, or if `--finished`
  is in the future, by more than the margin.
- Rules are case-sensitive, and an empty rules file means that there are no thumbnails. A rule is refused
  if no value of a placeholder fits both sides, as with `{dir/}` and `{dir}`.
- As in a rule, spaces at a pattern's ends don't count, and it can't hold `->`, a line break, or a `#`
  after a space or a tab. The report gives the pattern as it was typed.
- For a rule's warning, a file isn't its own thumbnail, an `outside` record isn't a recorded path, and an
  original that's only taken to be behind a link doesn't count.
- A pattern only gets its warning if no regular file matches it, even one that's kept for another reason
  or by an earlier pattern. With `--restore`, that's judged after the moves.

### Records
- `.`, `..` and extra slashes in a record's path are resolved by their spelling. The longest prefix
  that fits is used. One that doesn't end in punctuation only fits if a slash comes next.
- An empty file counts as present.
- A lost file is `missing_or_deleted` if its folder has changed since the export began, or a folder above
  it and that one's parent both have.
- A URL's decoded path isn't tried if it leaves the tree or holds a NUL. If the path as written has a
  file, a file at the decoded path is kept as `lookalike`, with its thumbnails and relatives.
- A URL with a file at neither path gets the first verdict that either has, of `unreadable`,
  `not_a_file`, `missing_or_deleted` and `missing`. If a URL's path as written is denied or fails, and
  the verdict doesn't show that, the path gets an `unreadable` line.
- A path is too long if it has a name of over 255 bytes, or is over 4,095 with the tree's own path. Unless
  it's a URL's, its record is then `unreadable`.

### Kept files
- A kept file names just one of its records. `lookalike` is reported before `behind_link`.
- A hard link to a referenced file counts as referenced, and a thumbnail of a thumbnail is kept. An
  unreferenced original isn't kept by sharing a thumbnail with a referenced one.
- Misspellings are sought for a record that has no file as it's written, or whose path has `%`, `+` or `?`
  in it. They may differ by case, accents in UTF-8 or Latin-1, a URL's escapes and query, `+` for a
  space, spaces at the ends, and backslashes, and may lack the record's leading folders. The tree's links
  are followed too, even if they're broken, but none is followed again within its own target.
- The search for a path with more leading folders tries both of a URL's paths, and is made for
  `not_a_file` and `unreadable` records too.
- A record also names the folder that it reaches by a link, or in another case on a disk that ignores
  it. A URL names a folder at either of its paths.
- Only regular files join a cluster together. A lost original or a link doesn't, though two sizes
  by one rule are joined without their original.

### Links and other disks
- The walk enters other disks that are mounted in the tree.
- A record's way has each link that it passes, and each name that its path has on reaching one, even if the
  file at the end is lost. That file's own thumbnails are then `lookalike`.
- If a record's way passes a link outside the tree, or is in another case, and it leads to a file, then any
  other path to that file through a link counts as on the way, unless both ways leave the tree for the
  same place.
- An original that a link leads to counts as there, and as `relative` if it's in the tree. One is taken to
  be behind a link that's denied or fails, but not behind one that's broken or loops.

### Recent changes
- Two seconds are always added to `--margin`, since file systems round times down. A file whose time is in
  the future is too recent.
- A file is too recent if its folder may have been moved, which is so if that and its parent have both
  changed since the export began. The folder is cleared if its last change was to its entries, and an old
  file below it traces to a record's own path, and not just to a hard link.
- The folder isn't cleared if a file below it has the same name as the file of a `missing_or_deleted` record,
  and is in a family, is `protected`, or is only kept by a part of its path or by a URL's decoded path.
- Nor is it cleared by a family that a pattern brings back, for the survey of the same run.

### What can't be read
- Any error but a denied or invalid path counts as a failing disk, and no family is then abandoned. So does
  a tree that's moved or replaced during the survey, which is reported as `unreadable`, with an empty path.
  A denied or `missing_or_deleted` record blocks no other verdict.
- A protected file that can't be looked at again gets an `unreadable` line too.

### Moves
- Move lines go by the bytes of the whole path, so `a.jpg` comes before `a/b.jpg`. The other lines go by
  the walk's order, in which it comes after.
- A run that uses DIR waits for any other that does, unless the disk has no locks.
- If setting aside is withheld, there are no move lines. It's withheld even if no family is abandoned.
- A family that's both `changed` and `taken` is `changed`. One with a member on another mounted disk is
  `failed`.
- If a member's move can't be undone, it stays where it is and the rest go back.
- The run's own move of a file doesn't count as a change to its hard links, unless it was undone. In DIR, a
  member has only `changed` if it was written, replaced or removed, and a new mode doesn't count.
- A restore judges DIR's files as if all of them were in the tree at once, beside the tree's own. It
  leaves links, pipes and empty folders in DIR, and doesn't report them.
- If part of DIR can't be read, a wanted family is `failed` if the rules could put an original, a thumbnail
  or another size of any of its files at that path or below it, whether or not there is one.
- A disk that fails while a restore reads the tree to choose families, or while the moves are synced,
  makes the outcome `incomplete`, and standard error says so. If the survey can't start after a restore,
  there's no report, and the exit code is 3.
