// A filter's folder. It holds:
//
//   head       the filter's state, and how many pages each table has
//   table-N    the pages of the table with 2^N homes. There are two during a doubling
import bytes { Bytes }
import file_trees
import io
import ./filter { Filter, HashKey }
import ./pages
import ./sealed
import ./shape { Shape }

const head_file = "head"
const table_prefix = "table-"

pub type Problem = no_filter | not_empty

// The generation goes up with every change, so two equal heads stand for the same pages.
data Head { state: filter.State, generation: Size = 0 }

Head is Bytes { is_saved = true }

fn table_file(its_shape: Shape) -> Text { "{table_prefix}{its_shape.address_bits}" }

fn is_table_file(name: Str) -> Bool {
  name.strip_prefix(table_prefix)?.parse_digits(10) is not none
}

// Makes an empty filter. It exists once its head does, and anything before that can be done again.
pub fn create(path: Path, key: HashKey, first: Shape) {
  folder = io.Folder.open_or_create(path)
  _lock = folder.lock()
  if not folder.list_names().all(is_left_by_create) { fail Problem.not_empty }

  state = filter.first_state(key, first)
  label = filter.page_label(key, first)
  folder.save_with(table_file(first), add => {
    for number in 0..state.current.page_count { add(pages.empty_image(label, number).bytes) }
  })

  folder.save(head_file, sealed.encode(Head { state }))
}

fn is_left_by_create(name: Str) -> Bool { is_table_file(name) or file_trees.is_unfinished(name) }

// Reads a filter any number of times, and keeps the pages that it has loaded until there's a
// change.
pub type Reader { path: Path, last: View? = none }

type View { head: Head, filter: Filter }

// Fails at once if there's no filter to read.
pub fn Reader.new(path: Path) -> Reader {
  var reader = Reader { path }
  reader.read((edit _) => {})
  reader
}

pub fn Reader.read<T: Owned, E>(edit self, look: fn(edit Filter) -> T fails E) -> T {
  folder = io.Folder.open_to_read(@path)
  _lock = folder.lock(shared: true)
  head = sealed.read<Head>(folder, head_file) else fail Problem.no_filter
  if @last?.head != head { @last = View { head, filter: open_filter(folder, head) } }
  edit view = @last else panic("it was just opened")
  look(edit view.filter)
}

fn open_filter(folder: io.Folder, head: Head) -> Filter {
  filter.restore(head.state, (its_shape, page_count) => {
    label = filter.page_label(head.state.key, its_shape)
    pages.open(folder.open(table_file(its_shape)), label, page_count)
  })
}
