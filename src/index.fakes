// Files the newest entries without waiting for a batch, so that a small test can reach the index.
pub fn file_now(edit index: Index, stored: Entries) {
  if not index.unfiled.is_empty() { index.file_batch(stored) }
}
