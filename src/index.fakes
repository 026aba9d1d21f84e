// Files the newest entries without waiting for a batch, so that a small test can reach the index.
pub fn file_now(edit index: Index, stored: Entries) {
  if not index.unfiled.is_empty() { index.file_batch(stored) }
}

// A test of the index's own memory checks this of its entries, or it might not reach the index.
pub fn is_indexed(sequence: [u8], max_distance: Int) -> Bool {
  not listing.is_costly_at(sequence.map(letter => Code(letter)), max_distance)
}
