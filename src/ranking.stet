// Puts a lookup's hits in order.

import sorted/numbers
import ./entries { Entries, Hit }
import ./shard { EntryId }

// From its lowest bit up, a sort key has the id, the frequency and, from this bit, the distance.
const frequency_end = 61
const frequency_mask: u64 = (1 << frequency_end) - 1

// Removes repeats, and puts nearer hits first, then more frequent ones, then earlier ones.
pub fn rank(edit hits: List<Hit>, stored: Entries) {
  if hits.size < 2 { return }

  // Sorting is several times quicker if the three numbers fit in one, with the frequency inverted.
  // Whether they did is only known afterward, and if not, the keys are thrown away.
  id_bits = u64(stored.size()).bit_width()
  var keys = List<u64>(), frequencies: u64 = 0, distances: u32 = 0
  keys.reserve(hits.size)
  for hit in hits {
    frequency = u64(stored.frequency(hit.id))
    frequencies |= frequency
    distances |= hit.distance
    keys.push(
      (u64(hit.distance) <<% frequency_end) | ((~frequency <<% id_bits) & frequency_mask) | hit.id
    )
  }

  if u64(distances).bit_width() > 64 - frequency_end
      or id_bits + frequencies.bit_width() > frequency_end {
    hits.sort_by(hit => (hit.distance, -stored.frequency(hit.id), hit.id))
    hits.dedup()
    return
  }

  numbers.sort_u64s(edit keys)
  id_mask = (u64(1) << id_bits) - 1
  var count = 0, previous = ~keys[0]
  for key in keys {
    hits[count] = Hit { id: EntryId(key & id_mask), distance: u32(key >> frequency_end) }
    count += Int(key != previous)
    previous = key
  }

  hits.truncate(count)
}
