// A quick hash for keys and short values. Which paths share a model depends on it, so it's part of
// the format. Nothing relies on it to tell texts apart.

const first_key: u64 = 0x9e37_79b9_7f4a_7c15
const second_key: u64 = 0xc2b2_ae3d_27d4_eb4f

pub inline fn hash_of(text: [u8]) -> u64 {
  var hash = u64(text.size) *% second_key
  if text.size <= 8 { return mixed(hash ^ text.load_le64_padded()) }
  for at in 0..text.size - 8 by 8 { hash = mixed(hash ^ text.load_le64(at)) }
  mixed(hash ^ text.load_le64(text.size - 8))
}

pub inline fn mixed(n: u64) -> u64 { (n *% first_key) ^ n.mul_high(first_key) }
