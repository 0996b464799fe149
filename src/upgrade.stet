// Which notes' steps take a customer from one version to another, and in what order.
import ./history {
  Entry, find_speakers, has, is_filtered_range, is_in_force, is_past_fork, is_speaker, shared_size,
}
import ./note { Effect }

// The customer first follows the undo steps of `undone`, which are positions in their own history,
// and then the steps of `applied`, which are positions in the target's.
pub data ChosenNotes { undone: List<Size>, applied: List<Size> }

pub fn choose_notes(start: [Entry], target: [Entry]) -> ChosenNotes {
  // Exactly the notes that NOTES.md names are chosen. What that means for a customer is stated and
  // proved in promises.stet.
  claim result.undone == to_undo(start, target)
  claim result.applied == to_apply(start, target)
  claim never panics

  // These let a caller look the notes up.
  claim every at in result.undone { at < start.size }
  claim every at in result.applied { at < target.size }

  fork = shared_size(start, target)
  (leaving, arriving) = (branch_of(start, target, fork), branch_of(target, start, fork))

  // A change from before the fork that one side lacks has a reversal on that side's branch.
  prove every change, at in leaving.speakers {
    at >= fork or arriving.speakers.has(change) or arriving.reversals.has(change)
  } by {
    stays_until_reversed(start, target, fork, at)
  }

  prove every change, at in arriving.speakers {
    at >= fork or leaving.speakers.has(change) or leaving.reversals.has(change)
  } by {
    stays_until_reversed(target, start, fork, at)
  }

  prove every at: Int {
    is_past_fork(start, target, at) == (at >= fork and start != target)
  }

  // So `move_for` agrees with the exact choice.
  prove every at in 0..start.size {
    is_undone(start, target, at)
      == (at >= fork and move_for(start[at].effect.change, leaving, arriving, fork) == :undo(at))
  }

  prove every at in 0..target.size {
    is_applied(start, target, at)
      == (at >= fork and move_for(target[at].effect.change, leaving, arriving, fork) == :apply(at))
  }

  var undone = List<Size>(), applied = List<Size>()
  for at in reverse fork..start.size {
    // So far it has just the notes to undo.
    invariant every i in at..start.size { undone.has(i) == is_undone(start, target, i) }
    invariant every done in undone { at <= done < start.size }

    if move_for(start[at].effect.change, leaving, arriving, fork) == :undo(at) { undone.push(at) }
  }

  for at in fork..target.size {
    // So far it has just the notes to apply.
    invariant every i in 0..at { applied.has(i) == is_applied(start, target, i) }
    invariant every done in applied { fork <= done < at }

    if move_for(target[at].effect.change, leaving, arriving, fork) == :apply(at) {
      applied.push(at)
    }
  }

  proof is_to_undo(start, target, undone)
  proof is_to_apply(start, target, applied)
  ChosenNotes { undone, applied }
}

// Both maps go from a change to a position. `speakers` has the note that speaks for it. `reversals`
// has its last reversal after the fork, since an earlier one and the return that follows it cancel
// out.
data Branch { speakers: Map<Text, Size>, reversals: Map<Text, Size> }

fn branch_of(history: [Entry], other: [Entry], fork: Size) -> Branch {
  require fork <= history.size
  claim every change: Text { result.speakers.has(change) == has(history, change) }
  claim every change, at in result.speakers {
    is_speaker(history, other, at) and history[at].effect.change == change
  }

  claim every change, at in result.reversals {
    fork <= at < history.size and history[at].effect == Effect { change, adds: false }
  }

  claim every at in fork..history.size {
    history[at].effect.adds
      or (result.reversals.get(history[at].effect.change) is some(last) and last >= at)
  }

  var reversals = Map<Text, Size>()
  for at in fork..history.size {
    if not history[at].effect.adds { reversals[history[at].effect.change] = at }
  }

  Branch { speakers: find_speakers(history, other), reversals }
}

type Move = undo(Size) | apply(Size)

// Chooses the one note whose steps deal with a change, unless both versions agree about it.
fn move_for(change: Str, leaving: Branch, arriving: Branch, fork: Size) -> Move? {
  match (leaving.speakers.get(change), arriving.speakers.get(change)) {
    // A change from before the fork is only a gain if the customer's own branch reversed it.
    (none, some(gained)) => if gained < fork {
      :undo(leaving.reversals[change])
    } else {
      :apply(gained)
    }

    // A reversal's steps were written for those who lose the change, even if they had a backport.
    (some(lost), none) => if arriving.reversals.get(change) is some(at) {
      :apply(at)
    } else {
      :undo(lost)
    }
    (none, none) | (some(_), some(_)) => none
  }
}

// ## The exact choice

// The positions in the customer's history of the notes that they undo, newest first.
pub spec fn to_undo(start: [Entry], target: [Entry]) -> [Int] {
  range_list(0, start.size).filter(at => is_undone(start, target, at)).reversed()
}

// The positions in the target's history of the notes that they apply, oldest first.
pub spec fn to_apply(start: [Entry], target: [Entry]) -> [Int] {
  range_list(0, target.size).filter(at => is_applied(start, target, at))
}

pub spec fn is_undone(start: [Entry], target: [Entry], at: Int) -> Bool {
  opaque
  Effect { change, adds } = start.get(at)?.effect else return false
  if adds {
    // They lose the change that this note speaks for, and the target's branch has no reversal.
    is_speaker(start, target, at)
      and not has(target, change)
      and every other in 0..target.size { not is_reversal_on_branch(target, start, other, change) }
  } else {
    // They go back past this reversal, to a change that the target has had since before the fork.
    is_last_reversal(start, target, at, change)
      and not has(start, change)
      and any given in 0..target.size {
        is_in_force(target, given)
          and target[given].effect.change == change
          and not is_past_fork(start, target, given)
      }
  }
}

pub spec fn is_applied(start: [Entry], target: [Entry], at: Int) -> Bool {
  opaque
  Effect { change, adds } = target.get(at)?.effect else return false
  if adds {
    // They gain the change that the target's branch first added here.
    is_speaker(target, start, at) and is_past_fork(start, target, at) and not has(start, change)
  } else {
    // They lose a change that the target's branch last reversed here.
    is_last_reversal(target, start, at, change) and has(start, change) and not has(target, change)
  }
}

spec fn is_last_reversal(history: [Entry], other: [Entry], at: Int, change: Text) -> Bool {
  is_reversal_on_branch(history, other, at, change) and every later in at + 1..history.size {
    not is_reversal_on_branch(history, other, later, change)
  }
}

// Whether this note reverses `change`, and comes after `history` has forked from `other`.
pub spec fn is_reversal_on_branch(history: [Entry], other: [Entry], at: Int, change: Text) -> Bool {
  history.get(at)?.effect == Effect { change, adds: false } and is_past_fork(history, other, at)
}

// ## Lemmas

// A change from before the fork is on the other branch too, unless that branch reversed it.
proof fn stays_until_reversed(history: [Entry], other: [Entry], fork: Int, at: Int) {
  require is_in_force(history, at),
    0 <= fork <= history.size,
    fork <= other.size,
    history[..fork] == other[..fork]
  claim at >= fork or has(other, history[at].effect.change) or any later in fork..other.size {
    other[later].effect == Effect { change: history[at].effect.change, adds: false }
  }
}

proof fn is_to_undo(start: [Entry], target: [Entry], positions: [Int]) {
  require every at in positions { 0 <= at < start.size }
  require every i in 1..positions.size { positions[i - 1] > positions[i] }
  require every at in 0..start.size { positions.has(at) == is_undone(start, target, at) }
  claim positions == to_undo(start, target)

  is_filtered_range(positions.reversed(), start.size, at => is_undone(start, target, at))
}

proof fn is_to_apply(start: [Entry], target: [Entry], positions: [Int]) {
  require every at in positions { 0 <= at < target.size }
  require every i in 1..positions.size { positions[i - 1] < positions[i] }
  require every at in 0..target.size { positions.has(at) == is_applied(start, target, at) }
  claim positions == to_apply(start, target)

  is_filtered_range(positions, target.size, at => is_applied(start, target, at))
}
