// Builds a history from a word with a letter for each day: "." is no change, and "0" is emptied.
fn history(word: Str) -> History {
  var built = History()
  for day, letter in word.bytes {
    if letter != '.' {
      built.record(day, if letter == '0' { :empty } else { :stored([letter; 32]) })
    }
  }

  built
}

test "a day has the newest version that isn't later" {
  block = history(".a.0.b")
  a = Content.stored(['a'; 32])
  expect [0, 1, 2, 3, 4].map(day => block.content_on(day)) == [:empty, a, a, :empty, :empty]
  expect block.content_on(9_999) == :stored(['b'; 32])
}

test "writing what a block already holds takes no version" {
  expect history("0aa") == history(".a")

  var block = history("ab")
  block.record(1, :stored(['a'; 32]))
  expect block == history("a")
}

test "a folded version moves to the next day that's kept, unless it's hidden by then" {
  expect history("ab.").folded([0, 2]) == history("a.b")
  expect history("abc").folded([0, 2]) == history("a.c")
  expect history("aba").folded([0, 2]) == history("a")
  expect history("ab").folded([0]) == history("a")
}

test "an emptied block stays empty when the day that emptied it is folded" {
  expect history("a0.").folded([0, 2]) == history("a.0")
  expect history("a0.").folded([2]) == History()
}
