// Mends the links after a removal, so that they're what a new dictionary's would be.

import ./distance
import ./entries { Entries, Hit, is_among }
import ./index { Index }
import ./ranking
import ./remainders { Code }
import ./search
import ./shard { Position }

pub fn after_removal(stored: Entries, edit filed: Index, removed: Position) {
  proved require filed.is_up_to_date(stored), removed < stored.size(), stored.is_removed[removed]
  claim filed.is_up_to_date(stored) and filed.max_distance == old filed.max_distance

  if removed < filed.neighbors.linked_count() { unlink(stored, edit filed, removed) }
  if filed.has_lost_its_crowd() { catch_up(stored, edit filed) }
}

// Frees the links that lead to a removed entry. A crowded entry has forgotten its other neighbors,
// so if it may have few enough now, they're searched for.
fn unlink(stored: Entries, edit filed: Index, removed: Position) {
  proved require filed.is_up_to_date(stored), removed < filed.neighbors.linked_count()
  proved require stored.is_removed[removed]
  claim filed.is_up_to_date(stored) and filed.max_distance == old filed.max_distance

  near =
    filed.neighbors.linked_to(removed, filed.filed) else find_neighbors(stored, filed, removed).0
  for hit in near {
    if stored.is_present(hit.position) and filed.unlink(hit.position, removed) {
      filed.relink(hit.position, find_neighbors(stored, filed, hit.position).0, stored)
    }
  }
}

// Finds the neighbors of the entries that were filed while those weren't kept, and keeps them
// again. A rebuild would do as well, but a small crowd's removals don't pay for one. Once it has
// met as many pairs as a rebuild could, it leaves the rest to the next removal.
fn catch_up(stored: Entries, edit filed: Index) {
  proved require filed.is_up_to_date(stored), filed.max_distance > 0
  claim filed.is_up_to_date(stored) and filed.max_distance == old filed.max_distance

  var spare: Int = filed.pair_budget()
  for position in filed.neighbors.linked_count()..stored.size() - filed.unfiled.size {
    invariant filed.is_up_to_date(stored) and filed.neighbors.linked_count() == position

    if spare < 0 { return }
    if stored.is_present(position) and not filed.is_costly(stored.codes(position)) {
      (near, pair_count) = find_neighbors(stored, filed, Position(position))
      filed.link_next(near, stored)
      spare -= pair_count
    } else {
      filed.link_next([], stored)
    }
  }

  filed.resume_neighbors()
}

// Returns the linked entries that are near one that isn't costly, and how many pairs it met. A
// lookup may measure far more than that, and more than filing the entry did.
fn find_neighbors(stored: Entries, filed: Index, position: Position) -> (List<Hit>, Size) {
  proved require filed.is_up_to_date(stored), position < stored.size()
  claim filed.are_neighbors(result.0, stored, position)

  query = stored.query(stored.codes(position))
  met = candidates(stored, filed, position, query.codes)
  pair_count = met.size

  var near = List<Hit>()
  stored.measure(query, search.without_most_repeats(met), filed.max_distance, edit near)
  prove filed.are_neighbors(near, stored, position)
  ranking.rank(edit near, stored)  // This drops the other repeats.
  (near, pair_count)
}

// Returns the other linked entries that a search for this one meets.
fn candidates(stored: Entries, filed: Index, position: Position, codes: [Code]) -> List<Position> {
  proved require filed.is_up_to_date(stored)
  claim every other in result {
    other < filed.neighbors.linked_count() and other != position and stored.is_present(other)
  }

  claim every other in 0..filed.neighbors.linked_count() {
    other == position
      or is_among(other, filed.skipped)
      or distance.between(codes, stored.sequences[other]) > filed.max_distance
      or is_among(other, result)
  }

  // No search is over this budget, but that isn't proved.
  var met = filed.search(codes, filed.max_distance, budget: Size.largest())
    else copy filed.indexed.positions
  met.retain(
    other => other < filed.neighbors.linked_count()
      and other != position
      and stored.is_present(other)
  )
  met
}
