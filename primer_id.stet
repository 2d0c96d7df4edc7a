// The SHA-256 of what a primer holds.
pub type Digest = [u8; 32]

pub const id_size = 8

// Names a primer. It's the first bytes of its digest, and is shown as 16 hex digits.
pub data PrimerId { number: u64 }

pub PrimerId is Shown {
  fn text(self) -> Text { @number.hex(2 * id_size) }
}

pub fn id_of(digest: Digest) -> PrimerId { PrimerId { number: digest.load_be64(0) } }
