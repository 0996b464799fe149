// Which notes' steps take a customer from one version to another, and in what order.
import ./history { Entry, holdings }

// The customer first follows the undo steps of `undone`, which are positions in their own history,
// and then the steps of `applied`, which are positions in the target's.
pub data Route { undone: List<Size>, applied: List<Size> }

pub fn route(start: [Entry], target: [Entry]) -> Route {
  fork = shared_size(start, target)
  (leaving, arriving) = (branch_of(start, fork), branch_of(target, fork))

  var undone = List<Size>(), applied = List<Size>()
  for at in reverse fork..start.size {
    if move_for(start[at].effect.change, leaving, arriving, fork) == :undo(at) { undone.push(at) }
  }

  for at in fork..target.size {
    if move_for(target[at].effect.change, leaving, arriving, fork) == :apply(at) {
      applied.push(at)
    }
  }

  Route { undone, applied }
}

// How many notes two histories share before they fork.
fn shared_size(start: [Entry], target: [Entry]) -> Size {
  var size = 0
  while size < start.size and size < target.size and start[size] == target[size] { size += 1 }
  size
}

// Both maps go from a change to a position. `reversals` has its first reversal after the fork,
// since a later one only cancels a note that came after the fork too.
data Branch { held: Map<Text, Size>, reversals: Map<Text, Size> }

fn branch_of(history: [Entry], fork: Size) -> Branch {
  var reversals = Map<Text, Size>()
  for at in reverse fork..history.size {
    if not history[at].effect.adds { reversals[history[at].effect.change] = at }
  }

  Branch { held: holdings(history), reversals }
}

type Move = undo(Size) | apply(Size)

// Chooses the one note whose steps deal with a change, unless both versions agree about it.
fn move_for(change: Str, leaving: Branch, arriving: Branch, fork: Size) -> Move? {
  match (leaving.held.get(change), arriving.held.get(change)) {
    // A change from before the fork is only a gain if the customer's own branch reversed it.
    (none, some(gained)) => if gained < fork {
      :undo(leaving.reversals[change])
    } else {
      :apply(gained)
    }

    // A reversal's steps were written for those who lose the change, even if they had a backport.
    (some(lost), none) => if arriving.reversals.get(change) is some(at) {
      :apply(at)
    } else {
      :undo(lost)
    }
    (none, none) | (some(_), some(_)) => none
  }
}
