import random

test "every word before a comment is kept whole" (seed: u64) {
  var rng = random.new(seed), words = List<Text>()
  var line: Text = ["", " ", "\t"][rng.below(3)]
  for at in 0..rng.below(5) {
    var word: Text = ["a", "7", "é"][rng.below(3)]
    for _ in 0..rng.below(4) { word.add(["a", "7", "#"][rng.below(3)]) }
    line.add("{if at == 0 { "" } else { [" ", "\t", " \t "][rng.below(3)] }}{word}")
    words.push(word)
  }

  space = if words.is_empty() { "" } else { [" ", "\t"][rng.below(2)] }
  comment = each("", "#", "#a", "# a#7 # 7")
  expect words_of("{line}{space}{comment}").map(word => "{word}") == words
}
