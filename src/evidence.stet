// What a file is traced by.
import ./export { Record }
import ./records
import ./tree { Identity, Listing }

// `verdicts` has one for each record. `awaited_folders` is only for a restore, and has the folder
// that a record will lead to once that's back in the tree, by the record's position.
pub data Evidence {
  listing: read Listing,
  exported: [Record],
  verdicts: [records.Verdict],
  awaited_folders: Map<Size, Identity> = Map(),
}

// Returns the folder that a record leads to, under any name.
pub fn Evidence.folder_of(self, record: Size) -> Identity? {
  if @verdicts[record] is :not_a_file(folder) { folder } else { @awaited_folders.get(record) }
}
