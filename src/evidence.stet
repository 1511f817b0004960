// What a file is traced by.
import ./export { Record }
import ./records
import ./tree { Listing }

// `verdicts` has one for each record.
pub data Evidence { listing: read Listing, exported: [Record], verdicts: [records.Verdict] }
