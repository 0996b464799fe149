// A short way to write a history in a test.
import ./history { Entry }
import ./note { Effect }

// Builds one version's entries from words such as "+a", which adds the change a, and "-a".
pub fn entries(version: Str, words: Str) -> List<Entry> {
  words.words().map(word => {
    effect = Effect { change: word[1..], adds: word.starts_with("+") }
    Entry { version, note: "{version}{word}", effect }
  })
}
