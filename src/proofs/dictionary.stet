// Why searching among the codes gives the answers that comparing the symbols would.

part of didyoumean

spec fn Dictionary.is_match_of(self, found: Match<Symbol>, hit: Hit) -> Bool {
  hit.id < @size()
    and found.id == hit.id
    and found.distance == hit.distance
    and found.frequency == @frequency_at(hit.id)
    and found.sequence == @sequence_at(hit.id)
}

// A query may have symbols that no entry has. They share a code, but no entry has that either.
proof fn codes_compare_alike<Symbol: Key + Copy + Owned>(
  known: Alphabet<Symbol>,
  query: [Symbol],
  query_codes: [Code],
  entry_codes: [Code],
) {
  require known.encodes(query, query_codes), known.knows(entry_codes)
  claim distance.between(query, known.symbols_of(entry_codes))
    == distance.between(query_codes, entry_codes)
  claim (query == known.symbols_of(entry_codes)) == (query_codes == entry_codes)

  entry = known.symbols_of(entry_codes)

  distance.only_compares(query, entry, query_codes, entry_codes, query.size, entry.size)
}

proof fn codes_stand_for_symbols<Symbol: Key + Copy + Owned>(
  dictionary: Dictionary<Symbol>,
  query: [Symbol],
  codes: [Code],
) {
  spec stored = dictionary.stored.sequences

  require dictionary.alphabet.encodes(query, codes)

  claim every id in 0..dictionary.size() {
    distance.between(query, dictionary.sequence_at(id)) == distance.between(codes, stored[id])
      and (query == dictionary.sequence_at(id)) == (codes == stored[id])
  } by {
    codes_compare_alike(dictionary.alphabet, query, codes, stored[id])
  }
}
