// Why an entry that's near a query is always one of its candidates.

part of didyoumean

spec fn is_spelled_in<Symbol: Key>(alphabet: Map<Symbol, ()>, sequence: [Symbol]) -> Bool {
  every symbol in sequence { alphabet.has(symbol) }
}

spec fn codes_of<Symbol: Key>(alphabet: Map<Symbol, ()>, sequence: [Symbol]) -> [Code] {
  sequence.map(symbol => Code(alphabet.position(symbol) else alphabet.size))
}

spec fn keeps_codes<Symbol: Key>(before: Map<Symbol, ()>, after: Map<Symbol, ()>) -> Bool {
  every symbol, _ in before { after.position(symbol) == before.position(symbol) }
}

// Whether an entry is filed under each of its remainders.
spec fn is_filed(filed: Index, id: Int, codes: [Code], max_distance: Int) -> Bool {
  0 <= id <= EntryId.max_value() and every fingerprint: Fingerprint {
    if remainders.has_remainder(codes, max_distance, fingerprint) {
      filed.has(fingerprint, EntryId(id))
    }
  }
}

proof fn codes_are_kept<Symbol: Key>(
  before: Map<Symbol, ()>,
  after: Map<Symbol, ()>,
  sequence: [Symbol],
) {
  require keeps_codes(before, after), is_spelled_in(before, sequence)
  claim is_spelled_in(after, sequence) and codes_of(after, sequence) == codes_of(before, sequence)
}

proof fn near_entry_is_filed<Symbol: Key + Copy + Owned>(
  dictionary: Dictionary<Symbol>,
  query: [Symbol],
  limit: Int,
  probes: [Fingerprint],
  id: Int,
) {
  require 0 <= id < dictionary.size(), limit <= dictionary.max_distance
  require distance.between(query, dictionary.sequence_at(id)) <= limit
  require every fingerprint: Fingerprint {
    if remainders.has_remainder(codes_of(dictionary.alphabet, query), limit, fingerprint) {
      probes.has(fingerprint)
    }
  }

  claim any fingerprint in probes { dictionary.index.has(fingerprint, EntryId(id)) }

  entry = dictionary.sequence_at(id)
  query_codes = codes_of(dictionary.alphabet, query)
  entry_codes = codes_of(dictionary.alphabet, entry)
  prove remainders.codes_agree(query, entry, query_codes, entry_codes)
  shared = remainders.shared_fingerprint(query, entry, query_codes, entry_codes, limit)
  prove remainders.has_remainder(entry_codes, dictionary.max_distance, shared)
  prove probes.has(shared) and dictionary.index.has(shared, EntryId(id))
}

proof fn entries_differ<Symbol: Key + Copy + Owned>(
  dictionary: Dictionary<Symbol>,
  a: Int,
  b: Int,
) {
  require 0 <= a < dictionary.size(), 0 <= b < dictionary.size(), a != b
  claim dictionary.sequence_at(a) != dictionary.sequence_at(b)
}
