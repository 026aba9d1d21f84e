// Mends the links after a removal, so that they're what a new dictionary's would be.

import ./distance
import ./entries { Entries, Hit, is_among }
import ./index { Index }
import ./listing
import ./probing
import ./ranking
import ./remainders { Code }
import ./search
import ./shard { Position }

pub fn after_removal(stored: Entries, edit index: Index, removed: Position) {
  proved require index.is_up_to_date(stored),
    removed < stored.position_count(),
    stored.is_removed[removed]
  claim index.is_up_to_date(stored) and index.max_distance == old index.max_distance

  if removed < index.neighbors.linked_count() { unlink(stored, edit index, removed) }
  if index.has_lost_its_crowd() { catch_up(stored, edit index) }
}

// Frees the links that lead to a removed entry. A crowded entry has forgotten its other neighbors,
// so if it may have few enough now, they're searched for.
fn unlink(stored: Entries, edit index: Index, removed: Position) {
  proved require index.is_up_to_date(stored), removed < index.neighbors.linked_count()
  proved require stored.is_removed[removed]
  claim index.is_up_to_date(stored) and index.max_distance == old index.max_distance

  near =
    index.neighbors.linked_to(removed, index.filed) else find_neighbors(stored, index, removed).0
  for hit in near {
    if stored.is_present(hit.position) and index.unlink(hit.position, removed) {
      index.relink(hit.position, find_neighbors(stored, index, hit.position).0, stored)
    }
  }
}

// Finds the neighbors of the entries that were filed while those weren't kept, and keeps them
// again. A rebuild would do as well, but a small crowd's removals don't pay for one. Once it has
// met as many pairs as a rebuild could, it leaves the rest to the next removal.
fn catch_up(stored: Entries, edit index: Index) {
  proved require index.is_up_to_date(stored), index.max_distance > 0
  claim index.is_up_to_date(stored) and index.max_distance == old index.max_distance

  var spare: Int = index.pair_budget()
  for position in index.neighbors.linked_count()..stored.position_count() - index.unfiled.size {
    invariant index.is_up_to_date(stored) and index.neighbors.linked_count() == position

    if spare < 0 { return }
    if stored.is_present(position)
        and not listing.is_costly_at(stored.codes(position), index.max_distance) {
      (near, pair_count) = find_neighbors(stored, index, Position(position))
      index.link_next(near, stored)
      spare -= pair_count
    } else {
      index.link_next([], stored)
    }
  }

  index.resume_neighbors()
}

// Returns the linked entries that are near one that isn't costly, and how many pairs it met. A
// lookup may measure far more than that, and more than filing the entry did.
fn find_neighbors(stored: Entries, index: Index, position: Position) -> (List<Hit>, Size) {
  proved require index.is_up_to_date(stored), position < stored.position_count()
  claim index.are_neighbors(result.0, stored, position)

  query = stored.query(stored.codes(position))
  met = linked_candidates(stored, index, position, query.codes)
  pair_count = met.size

  var near = List<Hit>()
  stored.measure(query, search.without_most_repeats(met), index.max_distance, edit near)
  prove index.are_neighbors(near, stored, position)
  ranking.rank(edit near, stored)  // This drops the other repeats.
  (near, pair_count)
}

// Returns the other linked entries that a search for this one meets.
fn linked_candidates(
  stored: Entries,
  index: Index,
  position: Position,
  codes: [Code],
) -> List<Position> {
  proved require index.is_up_to_date(stored)
  claim every other in result {
    other < index.neighbors.linked_count() and other != position and stored.is_present(other)
  }

  claim every other in 0..index.neighbors.linked_count() {
    other == position
      or is_among(other, index.skipped)
      or distance.between(codes, stored.sequences[other]) > index.max_distance
      or is_among(other, result)
  }

  // No search is over this budget, but that isn't proved.
  var met = probing.candidates(index, codes, index.max_distance, budget: Size.largest())
    else copy index.indexed.positions
  met.retain(
    other => other < index.neighbors.linked_count()
      and other != position
      and stored.is_present(other)
  )
  met
}
