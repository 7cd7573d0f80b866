// The files in a filter's folder:
//
//   head         the filter's state, its pages' digests, its last serial and its revision
//   table-N      the pages of the table with 2^N homes. There are two during a doubling
//   journal      a change that has been made, but may not have reached the other files yet
//   draft-ID     the table that a rebuild is making, until it's renamed to table-N
//   turnstile    an empty file, which a command locks while it waits for the folder's lock
//   .unfinished  a file that a change is making, until it's renamed
import bytes { Bytes }
import codec
import ./filter
import ./shape { AddressBits, Shape }

pub const head_file = "head"
pub const journal_file = "journal"
pub const turnstile_file = "turnstile"
pub const unfinished_file = ".unfinished"
const table_prefix = "table-"
const draft_prefix = "draft-"

// No two drafts have the same name, so a journal that's replayed can't take a later one for its
// own.
pub const draft_id_bytes = 16

// A number that a caller gives to a change, so that it's safe to send again.
pub type Serial = Int where it >= 0

// How many rebuilds there have been, and adds or removals of at least one name.
pub type Revision = Int where it >= 0

pub data Head {
  state: filter.State,
  generation: Size = 0,  // goes up with every change, so no change leaves the head as it was
  last_serial: Serial? = none,
  revision: Revision = 0,
}

pub Head is Bytes { is_saved = true }

pub fn table_file(its_shape: Shape) -> Text { "{table_prefix}{its_shape.address_bits}" }

// Whether `table_file` gives this name for some shape.
pub fn is_table_file(name: Str) -> Bool {
  number = name.strip_prefix(table_prefix)?.parse_digits(10) else return false
  AddressBits.of(number) is not none and name == "{table_prefix}{number}"
}

pub fn draft_file(id: [u8]) -> Text { "{draft_prefix}{codec.hex(id)}" }

pub fn is_draft_file(name: Str) -> Bool {
  hex = name.strip_prefix(draft_prefix) else return false
  codec.from_hex(hex) is some(id) and id.size == draft_id_bytes and name == draft_file(id)
}
