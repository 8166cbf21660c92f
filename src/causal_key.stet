// Finds the causal key of a request, such as its order id.
import json
import ./exchange { Request }
import ./fields { FieldPath }
import ./index_keys

// Requests that have no key share this one, so they keep their order too.
pub const no_key = ""

// Returns the value at the first of `places` that has one. The number 7 and the string "7" are the
// same key, since a path or a header can only have the string.
pub fn of(request: Request, places: [FieldPath]) -> Text {
  if places.is_empty() { return no_key }
  message = fields.of_request(request)
  for place in places {
    value = message.value_at(place) else continue
    if value is "null" | `""` or value.bytes.first() is some('{' | '[') { continue }

    // Unquoting would make every half of a surrogate pair the same.
    key: Text = if json.has_lone_surrogate(value) { value } else { json.unquote(value) else value }
    return index_keys.shortened(key)
  }

  no_key
}
