// Sees one doubling through, for `grow`. Each step is a change of its own, so other commands run
// between them, and a kill loses at most one.
import ./filter { Filter }
import ./shape { Shape }
import ./store/writing { Writer }

pub type Progress = under_way(moved: Size, homes: Size) | doubled(homes: Size)

// What can end a doubling between two of its steps.
pub type Interruption =
  | rebuilt   // a rebuild has replaced the filter
  | restored  // files from before the doubling have been put back

// The filter as the first step found it, which tells this doubling from any other.
type Start { shape: Shape, rebuilds: Size }

// Finishes the doubling that's under way, or else makes a new one. It always takes one step, and
// pauses after `max_steps`.
pub fn double(writer: Writer, homes_per_step: Size, max_steps: Size?) -> Progress {
  (start, after_first) = writer.change(none, (edit opened) => {
    found = Start { shape: opened.shape(), rebuilds: opened.rebuilds }
    opened.begin_doubling()
    (found, step(edit opened, found, homes_per_step))
  })

  var progress = after_first, steps = 1
  while progress is :under_way(_, _) and steps != max_steps {
    progress = writer.change(none, (edit opened) => step(edit opened, start, homes_per_step))
    steps += 1
  }

  progress
}

fn step(edit opened: Filter, start: Start, homes: Size) -> Progress {
  if opened.rebuilds != start.rebuilds { fail Interruption.rebuilt }

  // Other commands may have finished this doubling since the last step, and begun the next.
  if opened.shape() == start.shape { opened.continue_doubling(homes) }

  now = opened.shape()
  if now.homes() > start.shape.homes() {
    :doubled(now.homes())
  } else if now == start.shape and opened.moved_homes() is some(moved) {
    :under_way(moved, now.homes())
  } else {
    fail Interruption.restored
  }
}
