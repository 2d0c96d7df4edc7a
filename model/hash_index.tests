test "it finds what a Map does, however the hashes crowd" (hashes: List<u64>, shift: u8) {
  var index = HashIndex(), plain = Map<u64, Size>()
  crowded = (hashes + List.filled_by(100, i => u64(i) << 30)).map(hash => hash >> (shift % 64))
  for number, hash in crowded {
    expect index.get(hash) == plain.get(hash)
    if plain.has(hash) { continue }
    index.put(hash, number)
    plain[hash] = number
  }

  expect index.size == plain.size
  for hash, number in plain { expect index.get(hash) == number }
}
