// Why searching among the codes gives the answers that comparing the symbols would.

part of didyoumean

spec fn Dictionary.is_match_of(self, found: Match<Symbol>, hit: Hit) -> Bool {
  hit.position < @stored.position_count()
    and found.id == @ids.id_at(hit.position)
    and found.distance == hit.distance
    and found.frequency == @stored.frequency(hit.position)
    and found.sequence == @alphabet.symbols_of(@stored.sequences[hit.position])
}

// A query may have symbols that no entry has. They share a code, but no entry has that either.
proof fn codes_compare_alike<Symbol: Key + Copy + Owned>(
  known: Alphabet<Symbol>,
  query: [Symbol],
  query_codes: [Code],
  entry_codes: [Code],
) {
  require known.encodes(query, query_codes), known.knows(entry_codes)
  claim distance.between(query, known.symbols_of(entry_codes))
    == distance.between(query_codes, entry_codes)
  claim (query == known.symbols_of(entry_codes)) == (query_codes == entry_codes)

  entry = known.symbols_of(entry_codes)

  distance.only_compares(query, entry, query_codes, entry_codes, query.size, entry.size)
}

proof fn codes_stand_for_symbols<Symbol: Key + Copy + Owned>(
  dictionary: Dictionary<Symbol>,
  query: [Symbol],
  codes: [Code],
) {
  spec stored = dictionary.stored.sequences

  require dictionary.alphabet.encodes(query, codes)

  claim every at in 0..stored.size {
    entry = dictionary.alphabet.symbols_of(stored[at])
    distance.between(query, entry) == distance.between(codes, stored[at])
      and (query == entry) == (codes == stored[at])
  } by {
    codes_compare_alike(dictionary.alphabet, query, codes, stored[at])
  }
}

// Just one id is that of a sequence whose codes are stored, and none is of any other.
proof fn is_found_by_its_codes<Symbol: Key + Copy + Owned>(
  dictionary: Dictionary<Symbol>,
  sequence: [Symbol],
  codes: [Code],
  found: Position?,
) {
  require dictionary.alphabet.encodes(sequence, codes),
    dictionary.stored.is_position_of(found, codes)
  claim every id: Int {
    dictionary.is_id_of(id, sequence)
      == (found is some(position) and id == dictionary.ids.id_at(position))
  }

  codes_stand_for_symbols(dictionary, sequence, codes)
}

// `kept` is the positions that the present entries had before a rebuild.
proof fn keeps_its_id<Symbol: Key + Copy + Owned>(
  before: Dictionary<Symbol>,
  after: Dictionary<Symbol>,
  kept: [Position],
  id: Int,
) {
  require before.stored.are_the_present(kept),
    rebuilding.has_copied(after.stored, before.stored, kept)
  require identical(after.alphabet, before.alphabet), after.ids.kept.size == kept.size
  require every at in 0..kept.size { after.ids.kept[at] == before.ids.id_at(kept[at]) }
  claim after.keeps_entry(before, id)
}

// Whether it has just these sequences and frequencies, with their places in the list as their ids.
spec fn Dictionary.has_in_order(self, listed: [Entry<Symbol>]) -> Bool {
  @ids.kept.size == 0
    and @ids.dropped == 0
    and @stored.position_count() == listed.size
    and @size() == listed.size
    and every at in 0..listed.size {
      @is_id_of(at, listed[at].sequence) and @frequency_at(at) == listed[at].frequency
    }
}
