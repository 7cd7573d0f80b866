// Finds the latest version of the filter in a folder, and opens it. Both need the folder's lock.
import io
import ../filter { Filter }
import ../journal { Journal }
import ../layout { Head, table_file }
import ../pages
import ../shape { Shape }
import ./heads

// A filter as some change left it.
pub type Version =
  | written(Head)     // all of the change is in the tables' files
  | pending(Journal)  // some of it may only be in its journal

pub fn latest(folder: io.Folder) -> Version {
  claim if succeeds {
    last journal.pending returned found
      and if found is some(change) {
        result == :pending(change) and result.head() == change.head
      } else {
        last heads.read returned head and result == :written(head) and result.head() == head
      }
  }

  heads.check_present(folder)
  change = journal.pending(folder) else return :written(heads.read(folder))
  :pending(change)
}

pub fn Version.head(self) -> read Head {
  match self {
    :written(head) => head
    :pending(change) => change.head
  }
}

// Takes over those of an `earlier` filter's pages in memory that are still good.
pub fn Version.open(self, folder: io.Folder, take earlier: Filter? = none) -> Filter {
  state = @head().state
  draft = if self is :pending(change) { change.waiting_draft(folder) } else { none }
  var loaded = if take earlier is some(stale) { filter.into_pages(stale) } else { Map() }
  filter.restore(state, (its_shape, summary) => {
    changes = @pending_changes(its_shape)
    kept_pages = changes?.kept_pages else summary.page_count
    source = pages.Source {
      label: filter.page_label(state.key, its_shape),
      file: if kept_pages > 0 { folder.open(draft else table_file(its_shape)) } else { none },
      kept_pages,
      pending: if changes is some(unwritten) { unwritten.images } else { [] },
      group_digests: summary.group_digests,
      digest: summary.digest,
    }

    in_memory = loaded.swap_remove(source.label) else return pages.open(source)
    pages.reopen(in_memory, source)
  })
}

fn Version.pending_changes(self, its_shape: Shape) -> read pages.Changes? {
  :pending(change) = self else return none
  change.tables.first_where(each => each.shape == its_shape)?.pages
}
