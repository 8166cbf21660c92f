// Follows a replay's ids from the recording to the live upstream. An exchange is checked only once
// its ids' makers have their verdicts, and their pairs never change. So a report can work out again
// what was expected, and that isn't saved.
import ./exchange { Reply }
import ./ids { Id }
import ./makers { Makers }
import ./pairs { Made, Pairing }
import ./plan { IdPaths }
import ./state { State, key_for_live_id }
import ./upstream { Outcome }

// What a live reply is compared with, and the pairs that it makes.
pub data Expectation { reply: Reply, made: Made = Made {} }

pub fn expectation(
  state: State,
  replay_id: Str,
  paths: IdPaths,
  index: Int,
  recorded: Reply,
  outcome: Outcome,
) -> Expectation {
  :reply(live) = outcome else return Expectation { reply: recorded }
  makers = state.makers_of(replay_id)
  var pairing = Pairing()
  ids.each_beside_live(recorded, live, paths.reply_patterns(), (id, its_live) => {
    if makers.by_id.get(id.name) is some(maker) and maker == index {
      pairing.add_field(id, its_live, its_live is some(it) and is_taken(state, replay_id, it))
    }
  })

  Expectation {
    reply: expected_reply(state, replay_id, paths, recorded, pairing.made),
    made: pairing.made,
  }
}

// Returns the recorded reply with its paired ids replaced. `made` is what its own exchange made.
pub fn expected_reply(
  state: State,
  replay_id: Str,
  paths: IdPaths,
  recorded: Reply,
  made: Made,
) -> Reply {
  makers = state.makers_of(replay_id)
  var clashes = copy made.clashes
  ids.replace_in_reply(recorded, paths.reply_patterns(), id => {
    // The reply has to differ here, though the live id may be the very one that was recorded. An
    // empty string sees to that, since it's no id.
    if clashes.swap_remove(id.name) { return Id { name: "" } }
    made.pairs.get(id.name) else pair_of(state, replay_id, makers, id)
  })
}

fn pair_of(state: State, replay_id: Str, makers: Makers, recorded: Id) -> Id? {
  made = try state.made.get((replay_id, try makers.by_id.get(recorded.name)))
  made.pairs.get(recorded.name)
}

fn is_taken(state: State, replay_id: Str, live: Id) -> Bool {
  state.made.count_by(it => it.live, key_for_live_id(replay_id, live)) > 0
}

// Whether another exchange has made one of these live ids a pair since they were found to be free.
pub fn is_overtaken(state: State, replay_id: Str, made: Made) -> Bool {
  made.pairs.any((_, live) => is_taken(state, replay_id, live))
}
