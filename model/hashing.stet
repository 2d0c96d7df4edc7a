// A quick hash for keys and short values. Which paths share a model depends on it, so it's part of
// the format. Nothing relies on it to tell texts apart.

const first_key: u64 = 0x9e37_79b9_7f4a_7c15
const second_key: u64 = 0xc2b2_ae3d_27d4_eb4f

pub inline fn hash_of(text: [u8]) -> u64 {
  if text.size <= 8 {
    return mixed(short_fingerprint(text.size, text.load_le64_padded()))
  }

  mixed(long_fingerprint(text))
}

// A *fingerprint* is a hash before it's last mixed. Up to eight bytes lose nothing in it.
pub inline fn short_fingerprint(size: Size, bytes: u64) -> u64 { (u64(size) *% second_key) ^ bytes }

pub inline fn long_fingerprint(text: [u8]) -> u64 {
  require text.size > 8

  var hash = u64(text.size) *% second_key
  for at in 0..text.size - 8 by 8 { hash = mixed(hash ^ text.load_le64(at)) }
  hash ^ text.load_le64(text.size - 8)
}

pub inline fn mixed(n: u64) -> u64 { (n *% first_key) ^ n.mul_high(first_key) }
