test "symbols are numbered from 1 as they're met, and the others share the next code" {
  size = each(0, 1, 2, 31, 32, 33, 300)
  var alphabet = Alphabet<Text>.new()
  symbols = List.filled_by(size, at => "symbol {at}")
  alphabet.extend(symbols[..size / 2])
  alphabet.extend(symbols + symbols)

  expect alphabet.unknown() == size + 1
  expect alphabet.encode(["other", "another"]) == [alphabet.unknown(), alphabet.unknown()]
  expect alphabet.encode(symbols) == List.filled_by(size, at => Code(at + 1))
  for at, symbol in symbols { expect alphabet.symbol(Code(at + 1)) == symbol }
}
