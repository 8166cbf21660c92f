// Follows a replay's ids from the recording to the live upstream. An exchange is checked only once
// its ids' makers have their verdicts, and their pairs never change. So a report can work out again
// what was sent and expected, and those aren't saved.
import ./exchange { Reply, Request }
import ./ids { Id, Place }
import ./makers { Makers }
import ./message_ids
import ./pairs { Made, Pairing }
import ./plan { IdPaths, Plan }
import ./pointers
import ./sendable
import ./state { State, key_for_live_id }
import ./upstream { Outcome }

// `maker` is the exchange that's at fault.
pub data Fault { reason: Text, maker: Size }

pub type Outgoing = send(Request) | withhold(Fault)

pub fn outgoing(state: State, replay_id: Str, paths: IdPaths, recorded: Request) -> Outgoing {
  claim if result is :send(request) { request.method == recorded.method }

  makers = state.makers_of(replay_id)
  var fault: Fault? = none, lowest_maker: Size? = none
  request = message_ids.replace_in_request(recorded, paths.request_patterns(), (id, place) => {
    maker = try makers.by_id.get(id.name)
    lowest_maker = min(maker, lowest_maker else maker)
    live = pair_of(state, replay_id, makers, id)
    if why_withheld(id, live, place) is some(reason) and maker <= (fault?.maker else maker) {
      fault = Fault { reason, maker }
    }

    live
  })

  if fault is some(found) { return :withhold(found) }

  // Each id fits its place. But a request that the client refused would never get a verdict.
  if lowest_maker is some(maker) and sendable.why_unsendable(request) is not none {
    return :withhold(Fault { reason: unsendable, maker })
  }

  :send(request)
}

const unsendable = "it wasn't sent, because a live id makes it unsendable"

fn why_withheld(recorded: Id, live: Id?, place: Place) -> Text? {
  // The recorded id may now be someone else's.
  id = live else return "it wasn't sent, because it needs an id that has no pair"
  if id.name == recorded.name or id.fits(place) { none } else { unsendable }
}

// Returns what an exchange that has a verdict was sent as, if an id changed that.
pub fn changed_request(state: State, replay_id: Str, plan: Plan, recorded: Request) -> Request? {
  if plan.skips(recorded) { return none }
  :send(request) = outgoing(state, replay_id, try plan.ids, recorded) else return none
  if request == recorded { none } else { request }
}

// What a live reply is compared with, and the pairs that it makes.
pub data Expectation { reply: Reply, made: Made = Made {} }

pub fn expectation(
  state: State,
  replay_id: Str,
  paths: IdPaths,
  index: Int,
  recorded: Reply,
  outcome: Outcome,
) -> Expectation {
  :reply(live) = outcome else return Expectation { reply: recorded }
  makers = state.makers_of(replay_id)
  var pairing = Pairing()
  message_ids.each_beside_live(recorded, live, paths.reply_patterns(), (id, its_live) => {
    if makers.by_id.get(id.name) is some(maker) and maker == index {
      pairing.add_field(id, its_live, its_live is some(it) and is_taken(state, replay_id, it))
    }
  })

  Expectation {
    reply: expected_reply(state, replay_id, paths, recorded, pairing.made),
    made: pairing.made,
  }
}

// Returns the recorded reply with its paired ids replaced. `made` is what its own exchange made.
pub fn expected_reply(
  state: State,
  replay_id: Str,
  paths: IdPaths,
  recorded: Reply,
  made: Made,
) -> Reply {
  makers = state.makers_of(replay_id)
  var clashes = copy made.clashes
  message_ids.replace_in_reply(recorded, paths.reply_patterns(), id => {
    // The reply has to differ here, though the live id may be the very one that was recorded. An
    // empty string sees to that, since it's no id.
    if clashes.swap_remove(id.name) { return Id { name: "" } }
    made.pairs.get(id.name) else pair_of(state, replay_id, makers, id)
  })
}

// Returns the id that's expected at `path` in a reply, if the JSON `recorded` is a paired id there.
pub fn expected_id(state: State, replay_id: Str, plan: Plan, path: [Text], recorded: Text?) -> Id? {
  id = try Id.of_json(try recorded)
  if not (try plan.ids).reply_patterns().any(it => pointers.names(it, path)) { return none }
  pair_of(state, replay_id, state.makers_of(replay_id), id)?.in_place_of(id)
}

fn pair_of(state: State, replay_id: Str, makers: Makers, recorded: Id) -> Id? {
  made = try state.made.get((replay_id, try makers.by_id.get(recorded.name)))
  made.pairs.get(recorded.name)
}

fn is_taken(state: State, replay_id: Str, live: Id) -> Bool {
  state.made.count_by(it => it.live, key_for_live_id(replay_id, live)) > 0
}

// Whether another exchange has made one of these live ids a pair since they were found to be free.
pub fn is_overtaken(state: State, replay_id: Str, made: Made) -> Bool {
  made.pairs.any((_, live) => is_taken(state, replay_id, live))
}
