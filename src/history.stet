// The changes that she can undo and redo.
import ./design { Design }

// What a change can cost her own layout.
pub table Loss | message: Str {
  dropped      | "That dropped blocks from your layout. Undo brings them back."
  replaced     | "That replaced your own layout. Undo brings it back."
}

// `loss` is what it cost her to go from `before` to `after`.
pub data Change { before: Frozen<Design>, after: Frozen<Design>, loss: Loss? }

// Each list ends with the change that's next to undo, or to redo.
pub type History { pub readonly done: List<Change> = [], pub readonly undone: List<Change> = [] }

pub fn History.new() -> History { History {} }

// Whether each undo from this design, and each redo, leads to a different one than she then has.
pub spec fn History.has_no_empty_step(self, current: Design) -> Bool {
  every at, change in @done {
    change.before.value != change.after.value
      and change.after.value
        == if at + 1 < @done.size { @done[at + 1].before.value } else { current }
  }
    and every at, change in @undone {
      change.before.value != change.after.value
        and change.before.value
          == if at + 1 < @undone.size { @undone[at + 1].after.value } else { current }
    }
}

// A new change drops whatever she had to redo. One that ends where it began leaves no step.
pub fn History.add(edit self, take change: Change) {
  @undone.clear()
  if change.after != change.before { @done.push(change) }
}

// Makes one step of this change and any that came just before it, with this one's loss.
pub fn History.extend_last(edit self, take change: Change) {
  var joined = change
  if @done.pop() is some(last) { joined.before = last.before }
  @add(joined)
}

// Returns the change to take back, or none if there's nothing to undo.
pub fn History.undo(edit self) -> Change? {
  change = try @done.pop()
  @undone.push(change)
  change
}

// Returns the change to make again, or none if there's nothing to redo.
pub fn History.redo(edit self) -> Change? {
  change = try @undone.pop()
  @done.push(change)
  change
}
