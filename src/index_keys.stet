// The store limits the size of an index's keys, and causal keys and live ids both go in one.
import codec
import sha256

const max_key_bytes = 1_000

// Returns a short text as it is, and a long one's hash.
pub fn shortened(key: Str) -> Text {
  if key.size <= max_key_bytes { key } else { "sha256:{codec.hex(sha256.sha256(key))}" }
}
