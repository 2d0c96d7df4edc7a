test "texts that differ in one byte or in their size have different hashes" {
  var hashes = Set<u64>(), count = 0
  for size in 1..40 {
    for at in 0..=size {
      hashes.add(hash_of(List.filled_by(size, i => u8(Int(i == at)))))
      count += 1
    }
  }

  expect hashes.size == count
}
