# Notes

## Open questions
SPEC.md is a brief, so the formats and options are this program's own. These choices matter most:
- **Is a file missing if it may have been deleted along with its record, after the export?** One
  export can't tell. If its folder has changed since the export began, the verdict is
  `missing_or_deleted`, and otherwise `missing`. In a busy folder, expect the first.
- **What is the finish time for?** A record may be written before its file, so the second look for
  missing files waits until the export has been finished for `--settle`.
- **Is an original an orphan if only its thumbnail is referenced?** It's kept, with its other
  thumbnails, since it can't be made again.
- **Has a file changed if its folder was moved?** It's taken to have. Linux doesn't record moves,
  so they're inferred from the folders' times, which can miss one (see README.md).

## Rules that must always hold
1. Nothing that was created or changed after the export began is called an orphan.
2. A file that a record refers to is never called an orphan.
3. A thumbnail is kept whenever any of its possible originals is referenced.
4. No file is called missing until it has been looked for again, after the walk.
5. Every record gets exactly one verdict.
6. What couldn't be read is reported as such, and never as missing or abandoned.
7. The survey changes nothing on the disk.
