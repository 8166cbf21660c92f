// Finds the causal key of a request, such as its order id.
import codec
import json
import sha256
import ./exchange { Request }
import ./fields { FieldPath }

// Requests that have no key share this one, so they keep their order too.
pub const no_key = ""

const max_key_bytes = 1_000

// Returns the value at the first of `places` that has one. The number 7 and the string "7" are the
// same key, since a path or a header can only have the string.
pub fn of(request: Request, places: [FieldPath]) -> Text {
  if places.is_empty() { return no_key }
  message = fields.of_request(request)
  for place in places {
    value = message.value_at(place) else continue
    if value is "null" | `""` or value.bytes.first() is some('{' | '[') { continue }

    // Unquoting would make every half of a surrogate pair the same.
    key: Text = if json.has_lone_surrogate(value) { value } else { json.unquote(value) else value }
    return shortened(key)
  }

  no_key
}

// The store limits the size of an index's keys.
pub fn shortened(key: Str) -> Text {
  if key.size <= max_key_bytes { key } else { "sha256:{codec.hex(sha256.sha256(key))}" }
}
