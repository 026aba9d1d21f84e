// Restores data that comes from outside, as a program would read it from its disk.

import didyoumean { Dictionary, Entry, Saved }
import json { Json }

data Snapshot is Json { commands: Saved<Char> }

const written = `{"commands":{"max_distance":2,"entries":[{"sequence":["c","d"],"frequency":9,"id":1}],"next_id":3}}`

test "a program can write the data as JSON, and restore what it reads" {
  var commands = Dictionary<Char>.new(max_distance: 2)
  for word in ["ls", "cd", "rm"] { commands.add(word.char_list(), frequency: 9) }
  for word in ["ls", "rm"] { commands.remove(word.char_list()) }
  expect json.encode(Snapshot { commands: commands.save() }) == written

  var restored = Dictionary<Char>.restore(json.decode<Snapshot>(written).commands)
  expect restored.entries() == commands.entries() and restored.add("mv".char_list(), 1) == 3
}

test "a number that the data's types can't hold is refused as it's read" {
  (good, bad) = each(
    (`"id":1`, `"id":-1`),
    (`"id":1`, `"id":9223372036854775807`),
    (`"frequency":9`, `"frequency":-9`),
    (`"max_distance":2`, `"max_distance":-2`),
    (`,"next_id":3`, ""),
  )

  expect json.try_decode<Snapshot>(written.replace(good, bad)) is none
}

const id_limit = 1 << 55
const numbers = [0, 1, 1 << 32, id_limit - 1, id_limit, id_limit + 1]

// The rule for damaged data, from NOTES.md.
fn is_damaged(saved: Saved<u8>) -> Bool {
  ids = saved.entries.map(entry => Int(entry.id))
  Set.of(saved.entries.map(entry => entry.sequence)).size < ids.size
    or Set.of(ids).size < ids.size
    or not ids.is_sorted()
    or ids.any(id => id >= id_limit or id >= saved.next_id)
    or saved.next_id > id_limit
}

// Tries every list of up to three entries that have these ids and one of three sequences.
test "data is refused just if it's damaged, and is otherwise saved again as it was" {
  choices = numbers.flat_map(id => ["", "a", "b"].map(word => {
    Entry { sequence: copy word.bytes, frequency: Int.max_value() * (id % 2), id }
  }))

  var lists: List<List<Entry<u8>>> = [[]]
  for _ in 0..each(0..=3) {
    lists = lists.flat_map(shorter => choices.map(entry => shorter + [entry]))
  }

  next_id = numbers[each(0..numbers.size)]
  for entries in lists {
    saved = Saved { max_distance: 1, entries, next_id }
    restored = Dictionary<u8>.restore(saved) catch _ {
      expect is_damaged(saved)
      continue
    }

    expect not is_damaged(saved) and restored.save() == saved
  }
}
