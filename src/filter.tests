// README.md's rule for patterns, with no thought for speed: `*` stands for any run of characters,
// or none, and every other character for itself.
fn plainly_matches(pattern: [Char], text: [Char]) -> Bool {
  first = pattern.first() else return text.is_empty()
  if first != '*' {
    return text.first() == first and plainly_matches(pattern[1..], text[1..])
  }

  plainly_matches(pattern[1..], text)
    or (not text.is_empty() and plainly_matches(pattern, text[1..]))
}

fn words_up_to(length: Int) -> List<Text> {
  var words: List<Text> = [""]
  for _ in 0..length {
    words = words.flat_map(word => ["a", "é", "*", "?", `\`].map(letter => "{word}{letter}"))
    words.push("")
  }

  words
}

test "every short pattern matches just the texts that it should" {
  set_time_limit(120s)
  texts = words_up_to(3)
  for word in words_up_to(5) {
    pattern = Pattern(word)
    for text in texts {
      expect pattern.matches(text) == plainly_matches(word.char_list(), text.char_list())
    }
  }
}

test "only a star is special" {
  word = each("[a]", `{a,b}`, "a.", "A", "a+", `\a`)
  expect Pattern(word).matches(word) and not Pattern(word).matches("a")
  expect Pattern("*").matches("./a b\t/")
}

test "many stars don't make matching slow" {
  expect not Pattern("*a".repeat(1000) + "*b*").matches("a".repeat(100_000))
}

test "a record has to match each pattern that's given" {
  unpaid = Filter { keys: Pattern("inv*"), values: Pattern("un*") }
  expect unpaid.matches(Key("inv9"), "unpaid")
  expect not unpaid.matches(Key("inv9"), "paid")
  expect not unpaid.matches(Key("oldinv9"), "unpaid")
  expect Filter { keys: Pattern("inv*") }.matches(Key("inv9"), "paid")
  expect Filter {}.matches(Key("x"), "y")
}
