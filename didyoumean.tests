import sim
import tasks
import ./test/helpers { Twins, ids_near }

// A few short entries would all still be waiting for a batch, and a lookup would just measure them.
// So each example also runs with them filed in one batch, one at a time, and all but the last.
type Filing = never_filed | together | one_by_one | all_but_last

fn dictionary_of(max_distance: Distance, entries: [(Str, Int)]) -> Dictionary<u8> {
  filing = each(Filing.all)
  var dictionary = Dictionary<u8>.new(max_distance)
  for at, (word, frequency) in entries {
    dictionary.add(word, frequency)
    is_batch_over = match filing {
      :never_filed => false
      :together => at == entries.size - 1
      :one_by_one => true
      :all_but_last => at == entries.size - 2
    }

    if is_batch_over { index.file_now(edit dictionary.index, dictionary.stored) }
  }

  dictionary
}

fn suggest(dictionary: Dictionary<u8>, query: Str, max_distance: Distance) -> List<Text> {
  dictionary.lookup(query, max_distance).map(found => found.sequence.utf8_lossy())
}

test "each kind of mistake is one edit" {
  dictionary = dictionary_of(2, [("clone", 3), ("status", 7)])
  query = each("statuss", "staus", "stetus", "stauts", "tsatus", "statsu")
  expect dictionary.lookup(query, 1)
    == [Match { sequence: copy "status".bytes, distance: 1, frequency: 7, id: 1 }]
  expect suggest(dictionary, query, 0) == []
}

test "nearer matches come first, then more frequent ones, then earlier ones" {
  dictionary = dictionary_of(2, [("coats", 99), ("rat", 5), ("bat", 5), ("hat", 8), ("cat", 0)])
  expect suggest(dictionary, "cat", 2) == ["cat", "hat", "rat", "bat", "coats"]
  expect suggest(dictionary, "cat", 1) == ["cat", "hat", "rat", "bat"]
}

test "a query that's an entry finds its neighbors, whichever was added first" {
  dictionary = dictionary_of(2, [("barge", 1), ("alone", 1), ("large", 1), ("larger", 1)])
  expect suggest(dictionary, "alone", 2) == ["alone"]
  expect suggest(dictionary, "barge", 2) == ["barge", "large", "larger"]
  expect suggest(dictionary, "larger", 2) == ["larger", "large", "barge"]
  expect suggest(dictionary, "larger", 1) == ["larger", "large"]
}

test "an entry that shares a remainder with the query may still be too far" {
  expect suggest(dictionary_of(1, [("abc", 1)]), "bcd", 1) == []
  expect suggest(dictionary_of(2, [("abc", 1)]), "ca", 2) == []
  expect suggest(dictionary_of(1, [("abc", 1), ("bcd", 1)]), "bcd", 1) == ["bcd"]
}

test "asking for more than the largest distance is refused" {
  dictionary = dictionary_of(1, [("cat", 1)])
  requested = each(2, Int.max_value())
  refusal = DistanceTooLarge { requested, max_distance: 1 }
  expect dictionary.lookup(each("", "cat", "much longer than any entry"), requested) fails refusal
  expect "{refusal}"
    == "can't look up to distance {requested} in a dictionary whose max_distance is 1"
}

test "adding a sequence again adds to its frequency, and keeps its place" {
  var dictionary = dictionary_of(1, [("bat", 2), ("rat", 5)])
  expect dictionary.add("bat", 3) == 0
  expect dictionary.size() == 2
  expect dictionary.frequency("bat") == 5 and dictionary.frequency("cat") is none
  expect suggest(dictionary, "cat", 1) == ["bat", "rat"]
}

test "a frequency that would overflow is refused, and changes nothing" {
  var dictionary = dictionary_of(1, [("cat", Int.max_value() - 1), ("cat", 1)])
  expect dictionary.add("cat", 1) fails FrequencyOverflow {}
  expect dictionary.frequency("cat") == Int.max_value()
  expect "{FrequencyOverflow {}}" == "the entry's total frequency would be too large for an Int"
}

test "a frequency can be set higher or lower, and ranks its entry at once" {
  var dictionary = dictionary_of(2, [("cat", 5), ("cot", 5), ("cut", Int.max_value())])
  expect dictionary.add("cut", 1) fails FrequencyOverflow {}
  expect dictionary.set_frequency("cut", 0) == Int.max_value()
  expect suggest(dictionary, "cxt", 2) == ["cat", "cot", "cut"]
  expect dictionary.lookup("cxt", 2).all(found => found.distance == 1)
  expect dictionary.add("cut", 6) == 2
  expect suggest(dictionary, "cxt", 2) == ["cut", "cat", "cot"]
  expect dictionary.set_frequency("cit", 9) is none
  expect dictionary.size() == 3
  expect dictionary.set_frequency("cot", 7) == 5
  expect suggest(dictionary, "cxt", 2) == ["cot", "cut", "cat"]
}

test "entries are read back by id, and as a list" {
  words = ["stash", "", "abcdefghij".repeat(100)]
  dictionary = dictionary_of(2, [(words[0], 0), (words[1], 7), (words[2], 14)])
  expected =
    List.filled_by(3, id => Entry { sequence: copy words[id].bytes, frequency: 7 * id, id })
  expect dictionary.entries() == expected
  for entry in expected { expect dictionary.entry(entry.id) == entry }
  expect dictionary.entry(each(3, -1, 1 << 32, Int.min_value(), Int.max_value())) is none
}

const three_commands = [("status", 90), ("stash", 12), ("start", 40)]

test "a removed entry isn't suggested, counted or read back" {
  var dictionary = dictionary_of(2, three_commands)
  expect dictionary.remove("status") == 0
  expect dictionary.remove("status") is none
  expect dictionary.remove("stat") is none
  expect dictionary.size() == 2 and dictionary.frequency("status") is none
  expect suggest(dictionary, "stats", 2) == ["start", "stash"]
  expect ids_near(dictionary, "stats") == [(2, 2), (1, 2)]
  expect dictionary.entry(1) == Entry { sequence: copy "stash".bytes, frequency: 12, id: 1 }
  expect dictionary.entry(each(0, 3, -1)) is none
}

test "a sequence that's removed and added again is a new entry, which counts as added last" {
  var dictionary = dictionary_of(2, three_commands)
  dictionary.remove("status")
  expect dictionary.add("status", 12) == 3
  expect dictionary.frequency("status") == 12 and dictionary.entry(0) is none
  expect dictionary.set_frequency("start", 12) == 40
  expect suggest(dictionary, "stat", 2) == ["start", "stash", "status"]
  expect ids_near(dictionary, "stat") == [(2, 1), (1, 2), (3, 2)]
  expect dictionary.entries().map(entry => (entry.sequence.utf8_lossy(), entry.frequency, entry.id))
    == [("stash", 12, 1), ("start", 12, 2), ("status", 12, 3)]

  var restored = Dictionary<u8>.new(2)
  for entry in dictionary.entries() { restored.add(entry.sequence, entry.frequency) }
  expect suggest(restored, "stat", 2) == ["start", "stash", "status"]
  expect ids_near(restored, "stat") == [(1, 1), (0, 2), (2, 2)]
}

test "the empty sequence and costly entries are removed like any other" {
  long = "abcdefghij".repeat(6600)
  var dictionary = dictionary_of(2, [("", 1), (long, 1), (long[..65_999], 1)])
  expect dictionary.set_frequency(each("", long), 4) == 1
  expect dictionary.remove(long) == 1
  expect ids_near(dictionary, long) == [(2, 1)]
  expect dictionary.remove("") == 0
  expect ids_near(dictionary, "a") == []
  expect dictionary.remove(long[..65_999]) == 2
  expect dictionary.size() == 0 and dictionary.entries() == []
  expect dictionary.add("a", 1) == 3
}

test "ids and the order of ties outlast rebuilds, even of an empty dictionary" {
  var dictionary = dictionary_of(2, [("bat", 1), ("cat", 1), ("hat", 1), ("rat", 1)])
  for word in ["bat", "rat"] { dictionary.remove(word) }
  dictionary.rebuild()
  expect dictionary.stored.position_count() == 2
  expect dictionary.add("bat", 1) == 4
  expect dictionary.add("hat", 0) == 2
  expect ids_near(dictionary, "mat") == [(1, 1), (2, 1), (4, 1)]
  for id in -1..=5 {
    expect (dictionary.entry(id) is some(entry) and entry.id == id) == [1, 2, 4].has(id)
  }

  for (word, id) in [("hat", 2), ("bat", 4), ("cat", 1)] {
    expect dictionary.remove(word) == id
    dictionary.rebuild()
    expect dictionary.entry(id) is none
  }

  expect dictionary.add("cat", 1) == 5
}

fn entry_of(word: Str, frequency: Frequency, id: Size) -> Entry<u8> {
  Entry { sequence: copy word.bytes, frequency, id }
}

test "the saved data has the largest distance, the list and the next id" {
  var dictionary = dictionary_of(2, three_commands)
  for word in ["status", "start"] { dictionary.remove(word) }
  if each(false, true) { dictionary.rebuild() }
  stash = entry_of("stash", 12, id: 1)
  expect dictionary.save() == Saved { max_distance: 2, entries: [stash], next_id: 3 }
  expect dictionary.entries() == [stash] and dictionary.add("start", 1) == 3
}

fn restarted<Symbol: Key + Copy + Owned>(dictionary: Dictionary<Symbol>) -> Dictionary<Symbol> {
  Dictionary<Symbol>.restore(dictionary.save())
}

fn without_status() -> Dictionary<u8> {
  var dictionary = dictionary_of(2, three_commands)
  dictionary.remove("status")
  dictionary
}

test "a restored dictionary has the same entries, ids and largest distance" {
  restored = restarted(without_status())
  expect restored.size() == 2
  expect suggest(restored, "stats", 2) == ["start", "stash"]
  expect ids_near(restored, "stats") == [(2, 2), (1, 2)]
  expect restored.entry(1) == entry_of("stash", 12, id: 1) and restored.entry(0) is none
  expect restored.lookup("stats", 3) fails DistanceTooLarge { requested: 3, max_distance: 2 }
}

test "a restored dictionary carries on, and leaves the saved one alone" {
  original = without_status()
  var restored = restarted(original)
  expect restored.add("stash", 28) == 1
  expect suggest(restored, "stats", 2) == ["stash", "start"]
  expect restored.add("status", 5) == 3
  expect restarted(restored).entries()
    == [entry_of("stash", 40, id: 1), entry_of("start", 40, id: 2), entry_of("status", 5, id: 3)]
  expect original.size() == 2 and original.frequency("stash") == 12
}

test "a new dictionary is restored as a new one" {
  var restored = restarted(Dictionary<u8>.new(0))
  expect restored.size() == 0
  expect restored.lookup("a", 1) fails DistanceTooLarge { requested: 1, max_distance: 0 }
  expect restored.add("a", 1) == 0
}

test "the ids of the newest entries aren't given out again, if they were removed before a save" {
  var dictionary = without_status()
  dictionary.remove("start")
  if each(false, true) { dictionary.remove("stash") }
  var restored = restarted(restarted(dictionary))
  expect restored.add("stop", 1) == 3 and restored.entry(2) is none
}

test "the empty sequence, a costly entry and the largest frequency are restored" {
  long = "abcdefghij".repeat(6600)
  var dictionary = dictionary_of(2, [("x", 1), ("", 0), (long, Int.max_value())])
  dictionary.remove("x")
  var restored = restarted(dictionary)
  expect restored.lookup("a", 2) == [Match { sequence: [], distance: 1, frequency: 0, id: 1 }]
  expect ids_near(restored, long[..65_999]) == [(2, 1)]
  expect restored.add(long, 1) fails FrequencyOverflow {}
}

test "saved data can be given another largest distance, and can have an entry left out" {
  var saved = dictionary_of(2, three_commands).save()
  saved.max_distance = 3
  saved.entries.remove(1)
  var restored = Dictionary<u8>.restore(saved)
  expect restored.size() == 2 and restored.entry(1) is none
  expect ids_near(restored, "stop", 3) == [(2, 3)]
  expect restored.add("stash", 1) == 3
}

test "ids that are far apart take no room" {
  large = each(3_000_000_000, 1 << 32, (1 << 55) - 1)
  entries = [entry_of("cat", 1, id: 7), entry_of("cot", 1, id: large)]
  expect tasks.isolated(limits: tasks.Limits { memory: 1 << 20 }, () => {
    var restored = Dictionary<u8>.restore(Saved { max_distance: 2, entries, next_id: large + 1 })
    expect suggest(restored, "cxt", 2) == ["cat", "cot"]
    expect ids_near(restored, "cxt") == [(7, 1), (large, 1)]
    expect restored.entry(8) is none and restored.entry(large) == entries[1]
    restored.remove("cat")
  }) == 7
}

// Keeping them all would only slow lookups, so no other test would notice.
test "a restored dictionary keeps no table of the ids after its last gap" {
  var dictionary = dictionary_of(2, [("bat", 1), ("cat", 1), ("hat", 1), ("rat", 1)])
  expect restarted(dictionary).ids.kept == []
  dictionary.remove("cat")
  expect restarted(dictionary).ids.kept == [0]
}

test "the last id is like any other, and none is given out after it" {
  last = 36_028_797_018_963_967
  var dictionary = Dictionary<u8>.restore(Saved { max_distance: 2, entries: [], next_id: last })
  expect dictionary.add("cat", 1) == last and dictionary.add("cat", 1) == last
  dictionary = restarted(dictionary)
  expect ids_near(dictionary, "cxt") == [(last, 1)]
  expect dictionary.remove("cat") == last
  if each(false, true) { dictionary.rebuild() }
  expect restarted(dictionary).size() == 0

  sim.allow_panics(1)
  expect tasks.isolated(() => {
    var full = copy dictionary
    full.add("cot", 1)
  }) fails tasks.StopReport { reason: :panic, .. }
}

fn expect_refused(saved: Saved<u8>, damage: DamagedData, words: Str) {
  expect Dictionary<u8>.restore(saved) fails damage
  expect "{damage}" == "the saved dictionary is damaged: {words}"
}

test "a repeated sequence is refused, whatever its frequencies add up to" {
  var saved = without_status().save()
  saved.entries[1] = entry_of("stash", each(40, 0, Int.max_value()), id: 2)
  expect_refused(saved, :repeated_sequence(2), "id 2 has the same sequence as an earlier entry")
}

test "a repeated id is refused" {
  var saved = without_status().save()
  saved.entries[1].id = 1
  expect_refused(saved, :repeated_id(1), "id 1 appears twice")
}

test "ids that are out of order are refused" {
  var saved = without_status().save()
  saved.entries.swap(0, 1)
  expect_refused(saved, :ids_out_of_order(2, 1), "id 2 comes before id 1")
}

test "an id that no dictionary could give out is refused" {
  id = each(1 << 55, 1 << 56)
  var saved = without_status().save()
  saved.entries[each(0, 1)].id = id
  expect_refused(saved, :id_too_large(id), "id {id} is over the limit of 36028797018963967")
}

test "a next id that's too small or too large is refused" {
  saved = without_status().save()
  (small, large) = each((2, (1 << 55) + 1), (0, 1 << 56))
  expect_refused(
    Saved { ..saved, next_id: small },
    :next_id_too_small(small, 2),
    "the next id, {small}, isn't above id 2",
  )
  expect_refused(
    Saved { ..saved, next_id: large },
    :next_id_too_large(large),
    "the next id, {large}, is over the limit of 36028797018963968",
  )
}

// Searching instead wouldn't make an answer wrong, so no other test would notice.
test "removing a crowd brings back the lookups that need no search" {
  crowd = List.filled_by(600, n => "{n}")
  var dictionary = Dictionary<u8>.new(2)
  for word in crowd { dictionary.add(word, 1) }
  expect not dictionary.index.neighbors.is_kept
  for word in crowd { dictionary.remove(word) }
  expect dictionary.index.neighbors.is_kept and dictionary.ids.dropped == 0
}

test "the empty sequence is an entry and a query like any other" {
  expect suggest(dictionary_of(2, []), "", 2) == []
  dictionary = dictionary_of(2, [("abc", 1), ("ab", 1), ("", 1)])
  expect suggest(dictionary, "", 2) == ["", "ab"]
  expect suggest(dictionary, "x", 1) == [""]
  expect suggest(dictionary, "x", 2) == ["", "ab"]
  expect suggest(dictionary, "ab", 2) == ["ab", "abc", ""]
}

test "the largest distance may be as large as an Int" {
  dictionary = dictionary_of(Int.max_value(), [("kitten", 1), ("sitting", 1)])
  expect suggest(dictionary, "sit", Int.max_value()) == ["kitten", "sitting"]
  expect suggest(dictionary, "sitting", Int.max_value()) == ["sitting", "kitten"]
  expect suggest(dictionary, "sitten", 1) == ["kitten"]
}

test "a query that's far longer than any entry is answered at once" {
  expect suggest(dictionary_of(3, [("abcd", 1)]), "abcd".repeat(50_000), 3) == []
}

test "a copy of a dictionary and its original change separately" {
  var original = dictionary_of(2, three_commands)
  var copied = copy original
  expect original.remove("status") == 0
  expect copied.add("stats", 1) == 3
  expect ids_near(original, "stats", 1) == []
  expect ids_near(copied, "stats", 1) == [(3, 0), (0, 1)]
  expect original.add("stop", 1) == 3
}

test "case and accents aren't folded" {
  var dictionary = Dictionary<Char>.new(2)
  for (word, frequency) in three_commands { dictionary.add(word.char_list(), frequency) }
  expect ids_near(dictionary, "Status".char_list()) == [(0, 1)]
  expect ids_near(dictionary, "STATUS".char_list()) == []
  expect dictionary.add("caf\u{e9}".char_list(), 1) == 3
  expect ids_near(dictionary, "cafe\u{301}".char_list()) == [(3, 2)]
}

test "an empty Text is a symbol like any other" {
  var dictionary = Dictionary<Text>.new(1)
  for count in 0..3 {
    expect dictionary.add(List.filled(count, Text()), 1) == count
  }

  one: List<Text> = [""]
  expect ids_near(dictionary, one, 1) == [(1, 0), (0, 1), (2, 1)]
  dictionary.remove(one)
  expect ids_near(restarted(dictionary), one, 1) == [(0, 1), (2, 1)]
}

test "words are found after a removed entry has taken all the fast symbols" {
  var dictionary = Dictionary<Char>.new(2)
  others = List.filled_by(300, at => Char.of(u32(0x4e00 + at)) else panic("it's a character"))
  dictionary.add(others, 1)
  dictionary.remove(others)
  for at, (word, frequency) in three_commands {
    expect dictionary.add(word.char_list(), frequency) == 1 + at
  }

  expect ids_near(dictionary, "stats".char_list()) == [(1, 1), (3, 2), (2, 2)]
  expect ids_near(restarted(dictionary), "stats".char_list()) == [(1, 1), (3, 2), (2, 2)]
}

test "answers are right on both sides of the largest distance at which neighbors are kept" {
  max_distance = each(16, 17)
  (all_a, all_b) = ("a".repeat(17), "b".repeat(17))
  var dictionary = dictionary_of(max_distance, [(all_a, 1), (all_b, 1), ("a", 1)])
  farthest: List<(Int, Int)> = if max_distance == 17 { [(1, 17)] } else { [] }
  expect ids_near(dictionary, all_a, max_distance) == [(0, 0), (2, 16)] + farthest
  dictionary.remove("a")
  expect ids_near(dictionary, all_a, max_distance) == [(0, 0)] + farthest
}

type Call = new | lookup | add | set_frequency

test "a negative distance or frequency is caught by `of`, and otherwise panics" {
  negative = "-1".to_int() else panic("it's a number")
  expect Distance.of(negative) is none and Frequency.of(negative) is none

  call = each(Call.all)
  sim.allow_panics(1)
  expect tasks.isolated(() => {
    var dictionary = Dictionary<u8>.new(2)
    dictionary.add("cat", 1)
    match call {
      :new => _ = Dictionary<u8>.new(negative)
      :lookup => _ = dictionary.lookup("cat", negative)
      :add => _ = dictionary.add("cot", negative)
      :set_frequency => _ = dictionary.set_frequency("cat", negative)
    }
  }) fails tasks.StopReport { reason: :panic, .. }
}

// With few letters and small frequencies, there are many matches, repeats and ties.
type Letter = u8 where it < 3
type Word = List<Letter> where it.size <= 5
type Small = Int where 0 <= it <= 4
type Step = add(Word, Small) | remove(Small) | file | rebuild | look_up(Word)

test "lookups agree with a plain list wherever the batches end" (
  max_distance: Small,
  steps: List<Step>,
) {
  var twins = Twins<u8>.new(max_distance)
  var queries = List<List<u8>>()
  for step in steps.first_items(24) {
    match step {
      :add(word, frequency) => {
        sequence = word.map(letter => u8(letter))
        twins.add(sequence, frequency)
        queries.push(sequence)
      }
      :remove(age) => if queries.get(queries.size - 1 - age) is some(sequence) {
        twins.remove(sequence)
      }
      :file => index.file_now(edit twins.dictionary.index, twins.dictionary.stored)
      :rebuild => twins.dictionary.rebuild()
      :look_up(word) => queries.push(word.map(letter => u8(letter)))
    }
  }

  for query in queries { twins.expect_same_matches(query) }
}
