// The words that new lines are made from.
import ../slope { Cars }
import ../spelling

const text: Str = embed "dictionary.txt"

// The words that suit one length of train, grouped by how they begin.
pub type Dictionary { pub readonly words: List<Text>, cars: Cars, groups: Map<Text, List<Text>> }

// It keeps the words that drop from two to six steps, and that a chain of others can follow.
pub fn Dictionary.new(cars: Cars) -> Dictionary {
  suitable = text.words().list().filter(word => 2 * cars < word.size <= 2 * cars + 5)
  var words = suitable.map(word => Text(word))
  for _ in 0..3 {
    beginnings = Set.of(words.map(word => Text(word[..cars])))
    words.retain(word => beginnings.has(spelling.reversed_ending(word, cars)))
  }

  Dictionary { words, cars, groups: words.group_by(word => Text(word[..cars])) }
}

pub fn Dictionary.followers(self, word: Str) -> [Text] {
  @groups.get(spelling.reversed_ending(word, @cars)) else return []
}

test "the words are in capitals and in order, so none is there twice" {
  words = text.words().list()
  expect words.all(word => word.bytes.all(letter => letter is 'A'..='Z'))
  expect every i in 1..words.size { words[i - 1] < words[i] }
}

test "a word's followers are just those that the spelling rule allows" {
  dictionary = Dictionary(each(1, 2, 3))
  allowed = dictionary.words.filter(word => spelling.follows(word, "WINTER", dictionary.cars))
  expect dictionary.followers("WINTER") == allowed and allowed.size > 5
}
