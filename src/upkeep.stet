// Decides when neighbors are kept.
//
// 1. They're kept from the start, unless the largest distance is too large.
// 2. Each pair that filing meets is paid for from a budget, and a removal gives its entry's back.
//    The batch that goes over the budget stops the keeping, and lookups then search.
// 3. That's often the work of a *crowd*, which is many entries that are all near each other. Their
//    postings share buckets, so the shards' congestion shows when a crowd has been removed.
// 4. relinking.stet then links the entries that were filed meanwhile, and the keeping resumes.
//
// Pairs that are scattered make no crowd, so after those it only resumes with the next rebuild.

part of neighbors

// Neighbors aren't kept if the largest distance is over this. Nearly every pair would be near, and
// measuring one takes time in proportion to the square of that distance.
const max_kept_distance = 16

// Congestion up to this can't be why neighbors stopped being kept.
const slight_congestion = 2000

// A crowd counts as gone once its congestion is this many times below the peak. That counts pairs,
// so about two thirds of its entries have left by then. Without such a margin, a few entries that
// came and went could stop the keeping and make it catch up, over and over.
const congestion_drop = 8

pub fn Neighbors.new(max_distance: Int) -> Neighbors {
  claim result.has_true_links([])

  can_be_kept = max_distance <= max_kept_distance
  Neighbors { is_kept: can_be_kept, can_be_kept }
}

// How much is worth spending on pairs in an index that has this many postings.
pub fn pair_budget(posting_count: Size) -> Size { 50_000 + posting_count / 4 }

// Starts on a batch, after which there are this many entries and postings. It gives up if the
// batches' pairs have cost more than the budget, or if this one's weren't all listed.
fn Neighbors.start_batch(
  edit self,
  entry_count: Size,
  posting_count: Size,
  pair_cost: Size,
  is_paired: Bool,
) {
  claim if @is_kept {
    old @is_kept and is_paired and @has_grown(old self, entry_count)
  } else {
    @has_same_links(old self)
  }

  @spend(pair_cost)
  if not is_paired or @spent > pair_budget(posting_count) { @is_kept = false }
  if @is_kept { @links.grow_to(entry_count, [0, 0]) }
}

// Gives back the pairs that a removed entry was in, or entries that come and go would use up the
// budget. `congestion` is the shards' from just before the removal.
pub fn Neighbors.note_removal(edit self, pair_count: Size, congestion: i128) {
  claim @has_same_links(old self) and @is_kept == old @is_kept

  @spend(-pair_count)
  if not @is_kept { @peak_congestion = max(@peak_congestion, congestion) }
}

fn Neighbors.spend(edit self, cost: Int) {
  @spent = @spent.checked_add(cost) else limits.too_large()
}

// Whether removals have taken away most of a crowd, and what's left is within the budget of pairs.
pub fn Neighbors.should_resume(self, parts: [Part], posting_count: Size) -> Bool {
  @can_be_kept
    and @peak_congestion > slight_congestion
    and sharding.congestion(parts)
      < min(@peak_congestion / congestion_drop, i128(pair_budget(posting_count)))
}

// Starts again with a whole budget, now that all the filed entries are linked.
pub fn Neighbors.resume(edit self) {
  claim @has_same_links(old self)

  (@is_kept, @spent, @peak_congestion) = (true, 0, 0)
}
