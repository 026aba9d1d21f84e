import random
import ../test/model
import ./helpers { Changing, codes_of, index_of, met_by, neighbors_of, random_words }

test "an entry's neighbors are known, unless there are too many or one is too far" {
  long = "long".repeat(5)
  index =
    index_of(2, ["alone", "barge", "large", "larger", "cup", "cut", "cub", "cud", long, "{long}s"])
  expect neighbors_of(index, 0, 2) == [(0, 0)]
  expect neighbors_of(index, 1, 2) == [(1, 0), (2, 1), (3, 2)]
  expect neighbors_of(index, 1, 1) == [(1, 0), (2, 1)]
  expect neighbors_of(index, each(Position(4), 7), 2) is none
  expect neighbors_of(index, 8, 2) == [(8, 0), (9, 1)]
  expect neighbors_of(index, 9, 2) == [(8, 1), (9, 0)]
  expect neighbors_of(index_of(3, ["abcd", "axyz"]), 0, 3) is none
}

test "an entry that shares a remainder with another, and isn't near it, isn't its neighbor" {
  stem = each("", "long".repeat(5))
  expect neighbors_of(index_of(3, ["{stem}abcdef", "{stem}defxyz"]), 0, 3) == [(0, 0)]
}

test "a neighbor whose position doesn't fit in a link makes an entry overfull" {
  var links = [Link(0), 0]
  link(edit links, (1 << 30) - 1, 2)
  expect links == [u32.max_value() - 1, 0]
  link(edit links, 1 << 30, 1)
  expect links == overfull
}

test "a neighbor that comes and goes doesn't make an entry overfull" {
  var both = Changing.new(2)
  both.add(["barge", "bargee"])
  for _ in 0..5 {
    both.add(["large"])
    both.remove(["large"])
  }

  expect neighbors_of(both.index, 0, 2) == [(0, 0), (1, 1)]
}

test "an overfull entry's neighbors are known again as soon as it's down to two" {
  var both = Changing.new(1)
  family = List.filled_by(9, n => "barge{n}")
  both.add(["barge"] + family)
  for word in family[..7] {
    expect neighbors_of(both.index, 0, 1) is none
    both.remove([word])
  }

  expect neighbors_of(both.index, 0, 1) == [(0, 0), (8, 1), (9, 1)]
}

// Among this many others, some of its buckets have spilled, and keep its postings for a while.
test "an entry that comes and goes isn't made overfull by its earlier selves" {
  var both = Changing.new(2), rng = random.new(1)
  others = List.filled_by(1300, _ => List.filled_by(8, _ => u8('a' + rng.below(26))).utf8_lossy())
  both.add(others)
  for position in 1300..1310 {
    both.add(["0123456789"])
    expect neighbors_of(both.index, Position(position), 2) == [(position, 0)]
    both.remove(["0123456789"])
  }
}

// Measuring these against each other would take billions of steps.
test "neighbors aren't kept if the largest distance is huge" {
  expect not index_of(Int.max_value(), ["a".repeat(50_000), "b".repeat(50_000)]).neighbors.is_kept
}

test "a crowd stops the keeping of neighbors" {
  words = List.filled_by(600, n => "{n}")
  index = index_of(2, ["lonely"] + words)
  expect not index.neighbors.is_kept and neighbors_of(index, 0, 2) is none
}

// Its pairs are all with itself, so it's the work that's over the budget, and not their number.
test "neighbors aren't kept once an entry has the same remainders thousands of times" {
  index = index_of(8, ["lonely", "AC".repeat(8) + "A"])
  expect index.costly.positions.is_empty()
  expect not index.neighbors.is_kept and met_by(index, "lonely", 0) == [0]
}

// Together, these would be over the budget of pairs several times.
test "neighbors are still kept after many small families have passed through" {
  var both = Changing.new(2)
  (size, rounds) = each((8, 600), (30, 60))
  for round in 0..rounds {
    family = List.filled_by(size, at => "{round} family {Char(u8('A' + at))}")
    both.add(family)
    both.remove(family)
  }

  expect both.index.neighbors.is_kept
}

test "neighbors are kept again once a crowd is removed, even of the entries that came after it" {
  crowd = each(List.filled_by(600, n => "{n}"), ["AC".repeat(220), "CA".repeat(220)])
  var both = Changing.new(2)
  both.add(["barge"])
  both.add(crowd)
  both.add(["large", "lonely", "abcdefghij".repeat(100), "larger"])
  expect not both.index.neighbors.is_kept

  both.remove(crowd)
  large = 1 + crowd.size
  expect both.index.neighbors.is_kept
  expect neighbors_of(both.index, 0, 2) == [(0, 0), (large, 1), (large + 3, 2)]
  expect neighbors_of(both.index, Position(large), 1) == [(0, 1), (large, 0), (large + 3, 1)]
  expect neighbors_of(both.index, Position(large + 1), 2) == [(large + 1, 0)]
}

// Their pairs are slow to measure, so a small crowd of them is over the budget.
test "neighbors are kept again once a small crowd of long entries is removed" {
  crowd =
    List.filled_by(144, n => "abcdefghijklmnop{Char(u8('A' + n / 12))}{Char(u8('M' + n % 12))}")
  var both = Changing.new(2)
  both.add(crowd)
  expect not both.index.neighbors.is_kept
  both.remove(crowd)
  expect both.index.neighbors.is_kept
}

// The words are scattered, so they make no crowd, but they have several budgets of pairs.
test "catching up on many pairs is spread over several removals" {
  var both = Changing.new(2), rng = random.new(1)
  crowd = List.filled_by(600, n => "{n}")
  both.add(crowd + random_words(3000, "ACGT", 8, edit rng))
  var steps = Set.of([both.index.neighbors.linked_count()])
  for word in crowd {
    both.remove([word])
    steps.add(both.index.neighbors.linked_count())
  }

  expect both.index.neighbors.is_kept and steps.size > 3
}

test "neighbors aren't kept again while most of the crowd is there" {
  words = List.filled_by(600, n => "{n}")
  var both = Changing.new(2)
  both.add(words)
  for word in words[..200] {
    both.remove([word])
    expect not both.index.neighbors.is_kept
  }
}

type Limit = Int where 1 <= it <= 3
type Letter = Int where 0 <= it <= 2
type Ending = List<Letter> where it.size <= 5
type Change = add(Ending) | remove(u8)
type Changes = List<Change> where it.size <= 20

fn apply(edit both: Changing, change: Change, stem: Str, edit present: List<Text>) {
  match change {
    :add(ending) => {
      word: Text = "{stem}{ending.map(letter => "abc"[letter]).utf8_lossy()}"
      if not present.has(word) {
        both.add([word])
        present.push(word)
      }
    }
    :remove(number) => if not present.is_empty() {
      both.remove([present.remove(number % present.size)])
    }
  }
}

// An entry's lookup needs a search just if it has over two neighbors, or one that's 3 edits away.
fn expect_neighbors(both: Changing, present: [Text]) {
  positions = present.map(
    word => both.stored.position_of(both.stored.query(codes_of(word))) else panic("it's there")
  )
  for at, word in present {
    near = List
      .filled_by(present.size, other => {
        (Int(positions[other]), model.distance(word.bytes, present[other].bytes))
      })
      .filter(each => each.1 <= both.index.max_distance)

    known = neighbors_of(both.index, positions[at], both.index.max_distance)
    if near.size <= 3 and near.all(each => each.1 <= 2) {
      expect known == near
    } else {
      expect known is none
    }
  }
}

// The crowd makes the index stop keeping neighbors, and is near the shortest words.
test "whose neighbors are known depends on nothing but the present entries" (
  max_distance: Limit,
  is_long: Bool,
  first: Changes,
  in_a_crowd: Changes?,
  last: Changes,
) {
  var both = Changing.new(max_distance), present = List<Text>()
  stem = if is_long { "ABCDEFGHIJKLMNOPQ" } else { "" }
  for change in first {
    apply(edit both, change, stem, edit present)
    expect_neighbors(both, present)
  }

  if in_a_crowd is some(changes) and max_distance > 1 {
    crowd = List.filled_by(400, n => "{n}")
    both.add(crowd)
    expect not both.index.neighbors.is_kept
    for change in changes { apply(edit both, change, stem, edit present) }
    both.remove(crowd)
    expect_neighbors(both, present)
  }

  for change in last {
    apply(edit both, change, stem, edit present)
    expect_neighbors(both, present)
  }
}
