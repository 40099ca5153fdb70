// Changes that can be taken back, for as long as their notice shows.
import ./notices { Subject }

data Step<T> { notice: Text, lost: T }

// There's one Undo at a time, for the latest change, so that what was lost comes back in order.
// Once an Undo has gone unused, none of the earlier ones is offered.
pub helper undo_stack<T: Copy + Equal>(subject: Subject, on.undo: T) {
  var steps: List<Step<T>> = []

  // Call this with each change. `on.undo` is given `lost` if the change is undone.
  pub action offer(notice: Text, lost: T) {
    restart if running

    @steps.push(Step { notice, lost })
    while @steps.last()?.notice is some(latest) {
      if not await notices.show_with_undo(subject, latest) { break }
      on.undo(@steps.remove(@steps.size - 1).lost)
    }

    @steps = []
  }

  pub fn forget() {
    offer.stop()
    @steps = []
  }
}
