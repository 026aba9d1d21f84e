// Checks that an entry with too many remainders to index is an entry like any other.

import didyoumean { Dictionary, DistanceTooLarge, FrequencyOverflow }
import ./helpers { ids_near }

// The first letters of "abcdefghij" repeated without end.
fn letters(size: Size) -> List<Char> { List.filled_by(size, at => Char("abcdefghij"[at % 10])) }

test "a long entry among words gets the next id, and each is found" {
  var dictionary = Dictionary<Char>.new(2)
  long = letters(66_000)
  expect dictionary.add("status".char_list(), 90) == 0
  expect dictionary.add(long, 1) == 1
  expect dictionary.add("stash".char_list(), 12) == 2
  expect ids_near(dictionary, "stats".char_list(), 2) == [(0, 1), (2, 2)]
  expect ids_near(dictionary, long[1..], 2) == [(1, 1)]
  expect ids_near(dictionary, long[1..], 0) == []
  expect dictionary.lookup(long, 2).map(each => each.sequence) == [long]
}

test "long entries add up, are ranked and are refused as short ones are" {
  var dictionary = Dictionary<Char>.new(3)
  long = letters(3000)
  expect dictionary.add(long, 5) == 0
  expect dictionary.add(letters(2999) + ['z'], 7) == 1
  expect dictionary.add(long, 4) == 0
  expect dictionary.size() == 2 and dictionary.frequency(long) == 9
  expect ids_near(dictionary, letters(2999) + ['y'], 1) == [(0, 1), (1, 1)]
  expect dictionary.lookup(letters(2999) + ['y'], 4) fails DistanceTooLarge { .. }

  expect dictionary.add(long, Int.max_value()) fails FrequencyOverflow {}
  expect dictionary.frequency(long) == 9
  var swapped = copy long
  swapped.swap(0, 1)
  expect ids_near(dictionary, swapped, 3) == [(0, 1), (1, 2)]
}

test "a command line is found from a word, if the distance is large enough" {
  var dictionary = Dictionary<Char>.new(Int.max_value())
  status = "status".char_list()
  dictionary.add(status, 1)
  dictionary.add("git push --force-with-lease origin main status".char_list(), 2)
  expect ids_near(dictionary, status, 40) == [(0, 0), (1, 40)]
  expect ids_near(dictionary, status, 39) == [(0, 0)]
}

test "entries of every size find each other, whether or not they're indexed" {
  var dictionary = Dictionary<Char>.new(3)
  for n in 0..=300 { expect dictionary.add(letters(n), 1) == n }
  for n in 3..=297 {
    expect ids_near(dictionary, letters(n), 3)
      == [(n, 0), (n - 1, 1), (n + 1, 1), (n - 2, 2), (n + 2, 2), (n - 3, 3), (n + 3, 3)]
  }
}

// At distance 2, the longer of these is costly. So the index remembers no neighbor of either.
test "a query that's an entry finds its neighbor, when just one of them is costly" {
  (first, second) = each((446, 447), (447, 446))
  var dictionary = Dictionary<Char>.new(2)
  dictionary.add(letters(first), 1)
  dictionary.add(letters(second), 1)
  expect ids_near(dictionary, letters(first), 2) == [(0, 0), (1, 1)]
  expect ids_near(dictionary, letters(second), 2) == [(1, 0), (0, 1)]
}
