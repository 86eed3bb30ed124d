// How a catalog entry looks to a program: a record of consecutive words, all on one node.

// A link is the address of another record, or 0 if there's none.
pub type Field =
  | size    // the entry's own size in bytes
  | next    // a link to the next entry in the same folder
  | child   // a link to a folder's first entry
  | parent  // a link to the folder that holds this entry
  | total   // starts at 0, for programs to use
  | spare   // the same

pub const record_words = Field.all.size

// An entry's index in the catalog.
pub type Entry = u32

// The first record's worth of addresses is left unused, so that following a null link faults.
pub fn address_of(entry: Entry) -> Int { (Int(entry) + 1) * record_words }
