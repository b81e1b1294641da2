// Which records a scan is looking for.
import glob
import ./key { Key }

// `*` stands for any run of characters, or none, and every other character for itself.
pub type Pattern { pub readonly text: Text, wildcard: Text }

pub fn Pattern.new(text: Str) -> Pattern {
  // The library gives a meaning to two more characters.
  Pattern { text, wildcard: text.replace(`\`, `\\`).replace("?", `\?`) }
}

fn Pattern.matches(self, whole: Str) -> Bool { glob.matches_wildcard(@wildcard, whole) }

// A pattern that's left out matches everything.
pub data Filter { keys: Pattern? = none, values: Pattern? = none }

pub fn Filter.matches(self, key: Key, value: Str) -> Bool {
  (@keys?.matches(key.name) else true) and (@values?.matches(value) else true)
}
