import ./hashing { hash_of, mixed }

test "a snippet has its text's bytes and hash" (text: List<u8>) {
  snippet = Snippet.of(text)
  snippet.with_bytes(bytes => { expect bytes == text })
  expect mixed(snippet.fingerprint()) == hash_of(text)
}

test "a snippet is only found where each of its bytes is" {
  text = List.filled_by(each(0..26), i => u8(i))
  padded = concat(["ab", text, "12345678"])
  expect Snippet.of(text).is_at(padded, 2)
  for at in 0..text.size {
    var changed = copy padded
    changed[2 + at] ^= 128
    expect not Snippet.of(text).is_at(changed, 2)
  }
}
