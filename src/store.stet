// A filter's folder. It holds:
//
//   head       the filter's state, and how many pages each table has
//   table-N    the pages of the table with 2^N homes. There are two during a doubling
import bytes { Bytes }
import file_trees
import io
import ./filter { Filter, HashKey }
import ./pages
import ./sealed
import ./shape { Shape }

const head_file = "head"
const table_prefix = "table-"

pub type Problem = no_filter | not_empty

data Head { state: filter.State }

Head is Bytes { is_saved = true }

fn table_file(its_shape: Shape) -> Text { "{table_prefix}{its_shape.address_bits}" }

fn is_table_file(name: Str) -> Bool {
  name.strip_prefix(table_prefix)?.parse_digits(10) is not none
}

// Makes an empty filter. It exists once its head does, and anything before that can be done again.
pub fn create(path: Path, key: HashKey, first: Shape) {
  folder = io.Folder.open_or_create(path)
  _lock = folder.lock()
  if not folder.list_names().all(is_left_by_create) { fail Problem.not_empty }

  state = filter.first_state(key, first)
  label = filter.page_label(key, first)
  folder.save_with(table_file(first), add => {
    for number in 0..state.current.page_count { add(pages.empty_image(label, number).bytes) }
  })

  folder.save(head_file, sealed.encode(Head { state }))
}

fn is_left_by_create(name: Str) -> Bool { is_table_file(name) or file_trees.is_unfinished(name) }

pub fn read<T: Owned, E>(path: Path, look: fn(edit Filter) -> T fails E) -> T {
  folder = io.Folder.open_to_read(path)
  _lock = folder.lock(shared: true)
  head = sealed.read<Head>(folder, head_file) else fail Problem.no_filter
  var opened = open_filter(folder, head)
  look(edit opened)
}

fn open_filter(folder: io.Folder, head: Head) -> Filter {
  filter.restore(head.state, (its_shape, page_count) => {
    label = filter.page_label(head.state.key, its_shape)
    pages.open(folder.open(table_file(its_shape)), label, page_count)
  })
}
