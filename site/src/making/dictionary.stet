// The words that new lines are made from.
import ../slope { Cars }
import ../spelling

const text: Str = embed "dictionary.txt"

// For each length of train, the words that it can stop on, in alphabetical order.
pub type Dictionary { lists: Map<Cars, List<Text>> }

pub fn Dictionary.new(trains: [Cars]) -> Dictionary {
  Dictionary { lists: Map.of(trains, cars => (cars, words_that_suit(cars))) }
}

// It keeps the words that drop from two to six steps, and that a chain of others can follow.
fn words_that_suit(cars: Cars) -> List<Text> {
  suitable = text.words().list().filter(word => 2 * cars < word.size <= 2 * cars + 5)
  var words = suitable.map(word => Text(word))
  for _ in 0..3 {
    beginnings = Set.of(words.map(word => Text(word[..cars])))
    words.retain(word => beginnings.has(spelling.reversed_ending(word, cars)))
  }

  words
}

pub fn Dictionary.words(self, cars: Cars) -> [Text] {
  @lists.get(cars) else panic("it wasn't made for this train")
}

// The words that `start_cars` could back out of this one on, and `end_cars` could stop on.
pub fn Dictionary.followers(self, word: Str, start_cars: Cars, end_cars: Cars) -> [Text] {
  (words, letters) = (@words(end_cars), spelling.reversed_ending(word, start_cars))
  later = words[words.partition_point(other => other < letters)..]
  later[..later.partition_point(other => other.starts_with(letters))]
}

test "the words are in capitals and in order, so none is there twice" {
  words = text.words().list()
  expect words.all(word => word.bytes.all(letter => letter is 'A'..='Z'))
  expect every i in 1..words.size { words[i - 1] < words[i] }
}

test "a word's followers are just those that begin with its last letters reversed" {
  (start_cars, end_cars): (Cars, Cars) =
    each((1, 1), (2, 2), (3, 3), (1, 2), (2, 3), (3, 2), (2, 1))
  dictionary = Dictionary([end_cars])
  allowed = dictionary.words(end_cars).filter(word => spelling.follows(word, "WINTER", start_cars))
  expect dictionary.followers("WINTER", start_cars, end_cars) == allowed and allowed.size > 5
}
