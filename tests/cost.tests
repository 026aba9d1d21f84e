// Checks that a call's memory is in proportion to the dictionary, whatever the call is given.

import didyoumean { Dictionary }
import tasks

// Returns the matches, or fails if the lookup needs more memory than this.
fn suggest_within(memory: Size, dictionary: Dictionary<u8>, query: [u8], limit: Int) -> List<Text> {
  tasks.isolated(
    limits: tasks.Limits { memory },
    () => dictionary.lookup(query, limit).map(found => found.sequence.utf8_lossy()),
  )
}

fn commands(max_distance: Int) -> Dictionary<u8> {
  var dictionary = Dictionary<u8>.new(max_distance)
  for word in "status commit push".words() { dictionary.add(word, 1) }
  dictionary
}

test "a pasted query is cheap, even if one entry is longer still" {
  var dictionary = commands(3)
  dictionary.add("-".repeat(4000), 1)
  expect suggest_within(1 << 20, dictionary, "pasted".repeat(500), 3) == []
}

test "a long query is cheap, even if the largest distance is huge" {
  query = "git push --force-with-lease origin main status"
  expect suggest_within(1 << 20, commands(Int.max_value()), query, Int.max_value())
    == ["status", "commit", "push"]
}
