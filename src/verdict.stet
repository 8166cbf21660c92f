// What checking one exchange found.
import ./compare { is_difference }
import ./exchange { Reply }
import ./fields { FieldPath }
import ./pointers { Pattern }
import ./upstream { Outcome }

// `path` is the first difference. The others can be found again from the live reply. A request
// is `withheld` for want of an id that it can be sent with, which the exchange at `id_from` makes.
// A write is `skipped` if its replay is of the reads only.
pub type Finding =
  | matched
  | differed(path: FieldPath, live: Reply)
  | no_reply(reason: Text)
  | withheld(reason: Text, id_from: Size)
  | skipped

// `position` counts the session's earlier exchanges that have the same key.
pub data Verdict { key: Text, position: Int, finding: Finding }

pub fn judge(recorded: Reply, outcome: Outcome, volatile: [Pattern]) -> Finding {
  // A reply that came either matches or differs.
  claim (result is :no_reply(_)) == (outcome is :no_reply(_))
  claim result is not :withheld(_, _) | :skipped

  // It matches only if every difference is in a volatile field.
  claim if outcome is :reply(live) and result is :matched {
    every path: FieldPath {
      not is_difference(
        fields.of_reply(recorded).root(),
        fields.of_reply(live).root(),
        volatile,
        path,
      )
    }
  }

  // It differs only if it really does at the path that's reported, which isn't volatile.
  claim if outcome is :reply(live) and result is :differed(path, _) {
    is_difference(fields.of_reply(recorded).root(), fields.of_reply(live).root(), volatile, path)
  }

  match outcome {
    :no_reply(reason) => :no_reply(reason)
    :reply(live) => {
      (was, now) = (fields.of_reply(recorded), fields.of_reply(live))
      found = compare.differences(was.root(), now.root(), volatile, 1)
      if found.first() is some(path) { :differed(path, live) } else { :matched }
    }
  }
}

pub fn Finding.is_divergence(self) -> Bool {
  // The tally and its claims both call this, so only this claim would notice a mistake in it.
  claim result == (self is :differed(_, _) | :no_reply(_) | :withheld(_, _))

  self is not :matched | :skipped
}

// Returns where the replies first differ. If none came, it's the status that's missing.
pub fn Finding.path(self) -> FieldPath? {
  match self {
    :matched | :skipped => none
    :differed(path, _) => path
    :no_reply(_) | :withheld(_, _) => ["status"]
  }
}

pub fn Finding.pointer(self) -> Text? { pointers.format(try @path()) }

pub fn Finding.reason_for_no_reply(self) -> Text? {
  if self is :no_reply(reason) | :withheld(reason, _) { reason } else { none }
}

pub fn Finding.id_from(self) -> Size? {
  if self is :withheld(_, maker) { maker } else { none }
}
