// Which notes follow another, because their marks lead to it.
import ./state { Hops, State }

// Returns this note, and each one whose marks lead to it, released or draft.
pub fn followers_of(state: State, id: Str) -> Set<Text> {
  claim if state.has_valid_notes() { are_followers(state, id, result) }

  var found = Set<Text>(), waiting: List<Text> = [id]
  while waiting.pop() is some(next) {
    invariant found.has(id) or waiting.has(id)
    invariant if state.has_valid_notes() {
      every other: Text {
        other == id or (found.has(other) or waiting.has(other)) == is_of_any(state, other, found)
      }
    }

    if found.add(next) {
      waiting.append(state.drafts.all_with_key(it => it.of, next).keys())
      waiting.append(state.published.notes.all_with_key(it => it.of, next).keys())
    }
  }

  found
}

// Whether these are the note `id`, and just those that are of one of them.
spec fn are_followers(state: State, id: Text, ids: Set<Text>) -> Bool {
  ids.has(id) and every other: Text {
    other == id or ids.has(other) == is_of_any(state, other, ids)
  }
}

spec fn is_of_any(state: State, id: Text, ids: Set<Text>) -> Bool {
  state.note_row(id)?.mark.of is some(of) and ids.has(of)
}

// A note's followers are all about its change.
pub proof fn share_one_change(state: State, id: Text, followers: Set<Text>) {
  require state.has_valid_notes(), state.has_no_circle(), are_followers(state, id, followers)
  claim every follower in followers {
    state.note_row(follower)?.effect.change == state.note_row(id)?.effect.change
  }

  prove every follower: Text {
    every hops: Hops {
      if followers.has(follower) and state.first_note(follower, hops.count) is not none {
        state.note_row(follower)?.effect.change == state.note_row(id)?.effect.change
      }
    }
  } by {
    shares_change(state, id, followers, follower, hops)
  }
}

proof fn shares_change(state: State, id: Text, followers: Set<Text>, follower: Text, hops: Hops) {
  claim if state.has_valid_notes()
      and are_followers(state, id, followers)
      and followers.has(follower)
      and state.first_note(follower, hops.count) is not none {
    state.note_row(follower)?.effect.change == state.note_row(id)?.effect.change
  }

  decreases max(hops.count, 0)

  if hops.count > 0 and state.note_row(follower)?.mark.of is some(of) {
    shares_change(state, id, followers, of, Hops { count: hops.count - 1 })
  }
}

// Whether both have the same notes, and only this one's mark differs.
spec fn has_same_marks_but(earlier: State, later: State, id: Text) -> Bool {
  later.note_row(id) is not none and every other: Text {
    other == id or later.note_row(other)?.mark == earlier.note_row(other)?.mark
  }
}

// A mark that's of a note which doesn't follow this one can't close a circle. That note's chain is
// as it was, and every other chain either is too, or joins that one.
pub proof fn closes_no_circle(earlier: State, later: State, id: Text, followers: Set<Text>) {
  require earlier.has_no_circle(), are_followers(earlier, id, followers)
  require has_same_marks_but(earlier, later, id)
  require if later.note_row(id)?.mark.of is some(of) {
    earlier.note_row(of) is not none and not followers.has(of)
  }

  claim later.has_no_circle()

  if later.note_row(id)?.mark.of is some(of) {
    prove every hops: Hops {
      if earlier.first_note(of, hops.count) is not none {
        later.first_note(id, Hops { count: max(hops.count, 0) + 1 }.count) is not none
      }
    } by {
      keeps_its_chain(earlier, later, id, followers, of, max(hops.count, 0))
    }
  }

  prove every other: Text {
    every hops: Hops {
      every more: Hops {
        if earlier.first_note(other, hops.count) is not none
            and later.first_note(id, more.count) is not none {
          any all: Hops { later.first_note(other, all.count) is not none }
        }
      }
    }
  } by {
    still_ends(earlier, later, id, other, hops.count, more.count)
  }
}

proof fn keeps_its_chain(
  earlier: State,
  later: State,
  id: Text,
  followers: Set<Text>,
  other: Text,
  hops: Int,
) {
  require are_followers(earlier, id, followers), has_same_marks_but(earlier, later, id)
  claim followers.has(other) or later.first_note(other, hops) == earlier.first_note(other, hops)
  decreases max(hops, 0)

  if hops > 0 and earlier.note_row(other)?.mark.of is some(of) {
    keeps_its_chain(earlier, later, id, followers, of, hops - 1)
  }
}

proof fn still_ends(earlier: State, later: State, id: Text, other: Text, hops: Int, more: Int) {
  require has_same_marks_but(earlier, later, id), later.first_note(id, more) is not none
  claim if earlier.first_note(other, hops) is not none {
    later.first_note(other, Hops { count: max(hops, 0) + max(more, 0) }.count) is not none
  }

  decreases max(hops, 0)

  more_hops_end_alike(later, id, more, max(hops, 0) + max(more, 0))
  if hops > 0 and earlier.note_row(other)?.mark.of is some(of) {
    still_ends(earlier, later, id, of, hops - 1, more)
  }
}

proof fn more_hops_end_alike(state: State, id: Text, hops: Int, more: Int) {
  require hops <= more
  claim if state.first_note(id, hops) is some(first) { state.first_note(id, more) == first }
  decreases max(hops, 0)

  if hops > 0 and state.note_row(id)?.mark.of is some(of) {
    more_hops_end_alike(state, of, hops - 1, more - 1)
  }
}
