// Rule 5: unreleased work never affects a customer's answer. Nothing calls this code.
//
// The compiler keeps drafts and plans from customers' routes. These cover what does reach the
// published tables.
import ./published { Published, has_published_notes, history_is_kept }
import ./summary { between, have_same_words, is_only_summary }

// An answer depends only on the two histories and their notes' words. So it doesn't show who wrote
// a note, or the mark that may name a draft.
pub proof fn answer_has_no_other_source(one: Published, other: Published, from: Text, to: Text) {
  spec (start, target) = (one.history_of(from), one.history_of(to))

  require other.history_of(from) == start and other.history_of(to) == target
  require have_same_words(one, other, start) and have_same_words(one, other, target)

  claim if between(one, from, to) returns answer {
    if between(other, from, to) returns again { again == answer }
  }

  if between(one, from, to) returns answer {
    if between(other, from, to) returns again {
      is_only_summary(answer, again, one, other, start, target)
    }
  }
}

// An answer is the same before and after any other versions are released.
pub proof fn later_releases_change_no_answer(
  earlier: Published,
  later: Published,
  from: Text,
  to: Text,
) {
  require earlier.is_valid(), later.extends(earlier)
  claim if between(earlier, from, to) returns answer {
    if between(later, from, to) returns again { again == answer }
  }

  // Both histories are as they were, and so are their notes.
  if earlier.releases.row(from) is not none and earlier.releases.row(to) is not none {
    history_is_kept(earlier, later, from)
    history_is_kept(earlier, later, to)
    has_published_notes(earlier, from)
    has_published_notes(earlier, to)
    answer_has_no_other_source(earlier, later, from, to)
  }
}
