// What an operator asks to have replayed, and how.
import json { Json }
import ./fields { FieldPath, reply_parts, request_parts }
import ./pointers { Pattern, parse_path, parse_pattern }

pub type KeyPlace = Text
  where parse_path(it, request_parts) is not none,
    "must be one field's path, under /path, /query, /body or /headers"

pub type VolatileField = Text
  where parse_pattern(it, reply_parts) is not none,
    "must be a path under /status, /body or /headers"

pub data Plan {
  recording: Text,
  session: Text,
  upstream: Text,
  causal_key: List<KeyPlace> = [],
  volatile: List<VolatileField> = [],
}

pub Plan is Json

pub fn Plan.key_places(self) -> List<FieldPath> {
  @causal_key.map(it => parse_path(it, request_parts) else panic("a KeyPlace can be parsed"))
}

pub fn Plan.patterns(self) -> List<Pattern> {
  @volatile.map(it => parse_pattern(it, reply_parts) else panic("a VolatileField can be parsed"))
}
