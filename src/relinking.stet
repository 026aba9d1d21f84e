// Mends the links after a removal, so that they're what a new dictionary's would be.

import ./distance
import ./entries { Entries, Hit, is_among }
import ./index { Index }
import ./listing
import ./neighbors
import ./probing
import ./ranking
import ./remainders { Code }
import ./search
import ./shard { Position }

pub fn after_removal(stored: Entries, edit index: Index, removed: Position) {
  proved require index.is_up_to_date(stored), removed < stored.position_count()
  proved require stored.is_removed[removed]
  claim index.is_up_to_date(stored) and index.max_distance == old index.max_distance

  // At distance 0 nothing is filed, so nothing is linked.
  if index.max_distance == 0 { return }

  if removed < index.neighbors.linked_count() { unlink(stored, edit index, removed) }
  if index.neighbors.should_resume(index.parts, index.posting_count) {
    catch_up(stored, edit index)
  }
}

// Frees the links that lead to a removed entry. An overfull entry has forgotten its other
// neighbors, so if it may have few enough now, they're searched for.
fn unlink(stored: Entries, edit index: Index, removed: Position) {
  proved require index.is_up_to_date(stored), removed < index.neighbors.linked_count()
  proved require stored.is_removed[removed]
  claim only_changes_neighbors(index, old index, stored)

  near =
    index.neighbors.linked_to(removed, index.filed) else find_neighbors(stored, index, removed).0
  for hit in near {
    invariant only_changes_neighbors(index, old index, stored)
    invariant index.neighbors.linked_count() == (old index).neighbors.linked_count()

    if stored.is_present(hit.position)
        and index.neighbors.unlink(hit.position, removed, index.filed) {
      relink(stored, edit index, hit.position)
    }
  }
}

// Searches for an entry's neighbors, and replaces its links.
fn relink(stored: Entries, edit index: Index, position: Position) {
  proved require index.is_up_to_date(stored), position < index.neighbors.linked_count()
  proved require stored.is_present(position)
  claim only_changes_neighbors(index, old index, stored)
  claim index.neighbors.linked_count() == (old index).neighbors.linked_count()

  (near, _) = find_neighbors(stored, index, position)
  prove every hit in near { hit.distance > 0 } by {
    distance.is_zero_if_equal(stored.sequences[position], stored.sequences[hit.position])
  }

  index.neighbors.relink(position, near, index.filed)
  proof neighbors.relinking_keeps_links(
    old index.neighbors,
    index.neighbors,
    index.filed,
    index.skipped,
    index.max_distance,
    position,
    near,
  )
}

// Finds the neighbors of the entries that were filed while those weren't kept, and keeps them
// again. A rebuild would do as well, but a small crowd's removals don't pay for one. Once it has
// met as many pairs as a rebuild could, it leaves the rest to the next removal.
fn catch_up(stored: Entries, edit index: Index) {
  proved require index.is_up_to_date(stored), index.max_distance > 0
  claim only_changes_neighbors(index, old index, stored)

  var spare: Int = neighbors.pair_budget(index.posting_count)
  for position in index.neighbors.linked_count()..stored.position_count() - index.unfiled.size {
    invariant only_changes_neighbors(index, old index, stored)
    invariant index.neighbors.linked_count() == position

    if spare < 0 { return }
    spare -= link_oldest(stored, edit index)
  }

  index.neighbors.resume()
}

// Links the oldest entry that isn't linked, and returns how many pairs its search met.
fn link_oldest(stored: Entries, edit index: Index) -> Size {
  proved require index.is_up_to_date(stored), index.neighbors.linked_count() < index.filed.size
  claim only_changes_neighbors(index, old index, stored)
  claim index.neighbors.linked_count() == (old index).neighbors.linked_count() + 1

  position = Position(index.neighbors.linked_count())
  if not stored.is_present(position)
      or listing.is_costly_at(stored.codes(position), index.max_distance) {
    index.neighbors.link_next([], index.filed)
    return 0
  }

  (near, pair_count) = find_neighbors(stored, index, position)
  prove every hit in near { hit.distance > 0 } by {
    distance.is_zero_if_equal(stored.sequences[position], stored.sequences[hit.position])
  }

  index.neighbors.link_next(near, index.filed)
  pair_count
}

// Returns the linked entries that are near one that isn't costly, and how many pairs it met. A
// lookup may measure far more than that, and more than filing the entry did.
fn find_neighbors(stored: Entries, index: Index, position: Position) -> (List<Hit>, Size) {
  proved require index.is_up_to_date(stored), position < stored.position_count()
  claim are_neighbors(index, result.0, stored, position)

  query = stored.query(stored.codes(position))
  met = linked_candidates(stored, index, position, query.codes)
  pair_count = met.size

  var near = List<Hit>()
  stored.measure(query, search.without_most_repeats(met), index.max_distance, edit near)
  prove are_neighbors(index, near, stored, position)
  ranking.rank(edit near, stored)  // This drops the other repeats.
  (near, pair_count)
}

// Returns the other linked entries that a search for this one meets.
fn linked_candidates(
  stored: Entries,
  index: Index,
  position: Position,
  codes: [Code],
) -> List<Position> {
  proved require index.is_up_to_date(stored)
  claim every other in result {
    other < index.neighbors.linked_count() and other != position and stored.is_present(other)
  }

  claim every other in 0..index.neighbors.linked_count() {
    other == position
      or is_among(other, index.skipped)
      or distance.between(codes, stored.sequences[other]) > index.max_distance
      or is_among(other, result)
  }

  // No search is over this budget, but that isn't proved.
  var met = probing.candidates(index, codes, index.max_distance, budget: Size.largest())
    else copy index.indexed.positions
  met.retain(
    other => other < index.neighbors.linked_count()
      and other != position
      and stored.is_present(other)
  )
  met
}

// The claims above are written in terms of these definitions.

// Whether the index is still up to date, and is otherwise as it was.
spec fn only_changes_neighbors(index: Index, before: Index, stored: Entries) -> Bool {
  index.is_up_to_date(stored) and index.is_same_but_for_neighbors(before)
}

// Whether these are other present, linked entries that are near an entry, with their true
// distances, and include all such that aren't skipped.
spec fn are_neighbors(index: Index, near: [Hit], stored: Entries, position: Int) -> Bool {
  end = index.neighbors.linked_count()
  0 <= position < stored.position_count()
    and (every hit in near {
      hit.position < end
        and hit.position != position
        and stored.is_present(hit.position)
        and stored.is_true_hit(hit, stored.sequences[position], index.max_distance)
    })
    and every other in 0..end {
      other == position
        or is_among(other, index.skipped)
        or stored.is_covered(other, near, stored.sequences[position], index.max_distance)
    }
}
