// Replaces a whole filter. The new table is written to a draft without the folder's lock, and then
// the *switch* saves a journal that names the draft.
part of writing

// Puts the filter that `build` makes in place of the one whose state it's given, and opens none of
// that one's tables. Other commands go on until the new table is on the disk.
pub fn Writer.rebuild<E>(
  self,
  revision: Revision,
  serial: Serial?,
  build: fn(State) -> Filter fails E,
) {
  // No journal names a draft that isn't whole and durable.
  claim before journal.commit(_, given) {
    Draft.fill returned _ and given.head.revision == revision + 1
  }

  // The switch checks these again. This only saves building a table that would be refused.
  at_first = @latest_head()
  check_revision(at_first, revision)
  _ = serial_after(at_first.last_serial, serial)

  built = build(at_first.state)
  state = built.state()
  [whole] = built.changes() else panic("a rebuild's table has no need to double")
  draft = @begin_draft()
  {
    draft.fill(@folder, whole.pages.images)
    @switch_to(draft, state, revision, serial)
  } catch failure {
    // An unconfirmed journal may last, and then it needs its draft.
    if failure is not Unconfirmed(_) {
      @folder.remove(draft.name) catch _ {}
    }

    fail failure
  }
}

fn Writer.latest_head(self) -> Head {
  _lock = @lock(shared: true)
  versions.latest(@folder).head()
}

fn Writer.begin_draft(self) -> Draft {
  _lock = @lock(shared: true)
  drafts.create(@folder)
}

fn Writer.switch_to(self, draft: Draft, state: State, revision: Revision, serial: Serial?) {
  // What's replaced has the given revision, even counting a change that was still in its journal.
  claim before versions.latest(_) { Writer.lock(shared: false) returned _ }

  claim before journal.commit(_, given) {
    last versions.latest returned replaced
      and replaced.head().revision == revision
      and given.head.revision == revision + 1
      and given.head.state.key == replaced.head().state.key
      and given.head.last_serial == (serial else replaced.head().last_serial)
  }

  // A pending journal may need a table that's lost. So it isn't replayed, and the rebuild's takes
  // its place, beside the same head.
  claim never uses journal.recover
  claim before journal.commit(_, given) {
    last heads.read returned in_file and given.previous_head == in_file
  }

  claim if succeeds { journal.commit returned _ }

  _lock = @lock(shared: false)
  before = versions.latest(@folder).head()
  check_revision(before, revision)
  last_serial = serial_after(before.last_serial, serial)
  if before.state.key != state.key or not draft.is_in(@folder) { fail Problem.files_replaced }

  head = Head { state, generation: before.generation + 1, last_serial, revision: revision + 1 }
  unchanged = pages.Changes { kept_pages: state.current.page_count, images: [] }
  journal.commit(@folder, Journal {
    head,
    tables: [TableChanges { shape: state.shape, pages: unchanged }],
    previous_head: heads.read(@folder),
    draft: draft.name,
  })
}

fn check_revision(head: Head, given: Revision) {
  if head.revision != given { fail Problem.wrong_revision(head.revision) }
}
