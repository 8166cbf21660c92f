// What an operator asks to have replayed, and how.
import json { Json }
import ./exchange { Request }
import ./fields { FieldPath, reply_parts, request_parts }
import ./pointers { Pattern, parse_path, parse_pattern }

pub type KeyPlace = Text
  where parse_path(it, request_parts) is not none,
    "must be one field's path, under /path, /query, /body or /headers"

pub type VolatileField = Text
  where parse_pattern(it, reply_parts) is not none,
    "must be a path under /status, /body or /headers"

const id_parts: List<Text> = ["body", "headers"]

pub type IdField = Text
  where parse_pattern(it, id_parts) is not none, "must be a path under /body or /headers"

pub type IdPlace = Text
  where parse_pattern(it, request_parts) is not none,
    "must be a path under /path, /query, /body or /headers"

// Where the ids are that the live upstream makes up.
pub data IdPaths { in_replies: List<IdField> = [], in_requests: List<IdPlace> = [] }

pub data Plan {
  recording: Text,
  session: Text,
  upstream: Text,
  causal_key: List<KeyPlace> = [],
  volatile: List<VolatileField> = [],
  ids: IdPaths? = none,
  reads_only: Bool = false,
}

pub Plan is Json

pub fn Plan.skips(self, request: Request) -> Bool { @reads_only and not request.is_read() }

pub fn Plan.key_places(self) -> List<FieldPath> {
  @causal_key.map(it => parse_path(it, request_parts) else panic("a KeyPlace can be parsed"))
}

pub fn Plan.volatile_patterns(self) -> List<Pattern> {
  @volatile.map(it => parse_pattern(it, reply_parts) else panic("a VolatileField can be parsed"))
}

pub fn IdPaths.reply_patterns(self) -> List<Pattern> {
  @in_replies.map(it => parse_pattern(it, id_parts) else panic("an IdField can be parsed"))
}

pub fn IdPaths.request_patterns(self) -> List<Pattern> {
  @in_requests.map(it => parse_pattern(it, request_parts) else panic("an IdPlace can be parsed"))
}
