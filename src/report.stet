// What an operator is shown of a replay's verdicts.
import format
import json { Json }
import ./compare
import ./exchange { Exchange, Reply, Request }
import ./fields
import ./following
import ./ids { Id }
import ./paging { Page, Wanted }
import ./pairs { Made }
import ./plan { IdPaths, Plan }
import ./pointers
import ./state { Replay, State, has_diverged }
import ./tally
import ./verdict { Finding, Verdict }

// A value is left out if that reply has no such field. `expected` is the recorded id's pair.
pub data Difference {
  path: Text,
  recorded: json.RawJson?,
  expected: json.RawJson? = none,
  live: json.RawJson?,
}

pub Difference is Json

// An exchange that has a verdict, with what it takes to work out again how its ids were followed.
data Judged {
  state: read State,
  replay_id: Str,
  plan: read Plan,
  index: Int,
  recorded: read Exchange,
  finding: read Finding,
}

// Returns the difference that the finding was saved with, without comparing the replies again.
fn Judged.first_difference(self) -> Difference? {
  path = try @finding.path()
  :differed(_, live) = @finding else return @difference_at(path, "{@recorded.reply.status}", none)
  was = fields.of_reply(@recorded.reply).value_at(path)
  now = fields.of_reply(live).value_at(path)
  @difference_at(path, was, now)
}

// Returns the first `most` of its differences.
fn Judged.differences(self, most: Size) -> List<Difference> {
  :differed(_, live) = @finding else {
    return if @first_difference() is some(only) { [only] } else { [] }
  }

  (was, now) = (fields.of_reply(@recorded.reply), fields.of_reply(live))
  volatile = @plan.volatile_patterns()
  paths = if @plan.ids is some(listed) {
    expected = fields.of_reply(@expected_reply(listed))
    compare.differences(expected.root(), now.root(), volatile, most)
  } else {
    compare.differences(was.root(), now.root(), volatile, most)
  }

  (old_values, new_values) = (was.values_at(paths), now.values_at(paths))
  List.filled_by(paths.size, at => @difference_at(paths[at], old_values[at], new_values[at]))
}

fn Judged.difference_at(self, path: [Text], recorded: Text?, live: Text?) -> Difference {
  expected = following.expected_id(@state, @replay_id, @plan, path, recorded)
  Difference {
    path: pointers.format(path),
    recorded: raw(recorded),
    expected: raw(expected?.json()),
    live: raw(live),
  }
}

fn Judged.expected_reply(self, paths: IdPaths) -> Reply {
  made = @state.made.get((@replay_id, @index)) else Frozen.of(Made {})
  following.expected_reply(@state, @replay_id, paths, @recorded.reply, made)
}

fn Judged.sent_request(self) -> Request? {
  following.changed_request(@state, @replay_id, @plan, @recorded.request)
}

fn raw(value: Text?) -> json.RawJson? {
  json.RawJson.read_json(try value) else panic("a field is written as JSON")
}

// An exchange as it was recorded.
pub data Earlier { index: Int, key: Text, request: Request, reply: Reply }

// `is_final` is false while an earlier exchange has no verdict, since that may diverge too.
pub data Divergence {
  index: Int,
  key: Text,
  position: Int,
  is_final: Bool,
  request: Request,
  sent_request: Request?,
  path: Text,
  recorded: json.RawJson?,
  expected: json.RawJson?,
  live: json.RawJson?,
  no_reply: Text?,
  id_from: Int?,
  led_up_to_it: List<Earlier>,
}

pub Divergence is Json

pub fn first_divergence(state: State, id: Str, replay: Replay) -> Divergence? {
  // It's the earliest exchange that has diverged, if any has.
  claim if tally.adds_up(state) {
    every index: Int {
      if has_diverged(state.verdicts.row((id, index))) {
        result is some(first) and first.index <= index
      }
    }
  }

  claim if tally.adds_up(state) and result is some(first) {
    has_diverged(state.verdicts.row((id, first.index)))
  }

  // It's final just when every earlier exchange has a verdict, so that none can take its place.
  claim if tally.adds_up(state) and result is some(first) {
    first.is_final
      == every earlier in 0..first.index { state.verdicts.row((id, earlier)) is not none }
  }

  // That's the finality that `State.rules` keeps.
  claim if result is some(first) {
    state.progress.row(id) is some(saved)
      and saved.first_divergence == first.index
      and saved.has_final_divergence() == first.is_final
  }

  progress = state.progress_of(id)
  index = try progress.first_divergence
  verdict = state.verdicts.get((id, index)) else panic("a divergence has a verdict")
  recorded = state.exchange(replay, index)
  judged = Judged {
    state,
    replay_id: id,
    plan: replay.plan,
    index,
    recorded,
    finding: verdict.finding,
  }

  difference = judged.first_difference() else panic("a divergence has a difference")

  prove if tally.adds_up(state)
      and progress.open.first_where(turn => turn.index <= index) is some(turn) {
    state.verdicts.row((id, turn.index)) is none
  }

  Divergence {
    index,
    key: verdict.key,
    position: verdict.position,
    is_final: progress.has_final_divergence(),
    request: recorded.request,
    sent_request: judged.sent_request(),
    path: difference.path,
    recorded: difference.recorded,
    expected: difference.expected,
    live: difference.live,
    no_reply: verdict.finding.reason_for_no_reply(),
    id_from: verdict.finding.id_from(),
    led_up_to_it: lead_up(state, id, replay, index, verdict.key),
  }
}

const lead_up_size = 20

// Returns the session's latest exchanges before `index`, and the latest that have its key however
// long ago those were, in recording order.
fn lead_up(state: State, id: Str, replay: Replay, index: Int, key: Str) -> List<Earlier> {
  same_key = state.verdicts.all_with_key(it => it.key, (id, key)).before((id, index))
  var indexes = same_key.reversed().limit(lead_up_size).keys().map(it => it.1)
  for recent in max(index - lead_up_size, 0)..index { indexes.push_unique(recent) }

  open = state.progress_of(id).open
  indexes.sorted().map(earlier => {
    recorded = state.exchange(replay, earlier)
    its_key = state.verdicts.read((id, earlier), it => it.key)
      else open.first_where(turn => turn.index == earlier)?.key
      else panic("exchanges are opened in order")

    Earlier { index: earlier, key: its_key, request: recorded.request, reply: recorded.reply }
  })
}

// `path` is where the replies first differ.
pub data VerdictSummary { index: Int, key: Text, position: Int, verdict: Text, path: Text? }
pub VerdictSummary is Json

pub fn verdict_summary(index: Int, verdict: Verdict) -> VerdictSummary {
  Verdict { key, position, finding } = verdict
  word = match finding {
    :matched => "matched"
    :skipped => "skipped"
    :differed(_, _) | :no_reply(_) | :withheld(_, _) => "diverged"
  }

  VerdictSummary { index, key, position, verdict: word, path: finding.pointer() }
}

// A live reply is kept only if it differed.
pub data VerdictDetail {
  summary: format.Flat<VerdictSummary>,
  request: Request,
  sent_request: Request?,
  recorded_reply: Reply,
  live_reply: Reply?,
  no_reply: Text?,
  id_from: Int?,
  differences: List<Difference>,
  has_more_differences: Bool,
}

pub VerdictDetail is Json

pub fn verdict_detail(
  state: State,
  id: Str,
  replay: Replay,
  index: Int,
  verdict: Verdict,
  limit: Size,
) -> VerdictDetail {
  recorded = state.exchange(replay, index)
  judged = Judged {
    state,
    replay_id: id,
    plan: replay.plan,
    index,
    recorded,
    finding: verdict.finding,
  }

  found = judged.differences(limit + 1)
  VerdictDetail {
    summary: format.Flat(verdict_summary(index, verdict)),
    request: recorded.request,
    sent_request: judged.sent_request(),
    recorded_reply: recorded.reply,
    live_reply: if verdict.finding is :differed(_, live) { live } else { none },
    no_reply: verdict.finding.reason_for_no_reply(),
    id_from: verdict.finding.id_from(),
    differences: found.first_items(limit),
    has_more_differences: found.size > limit,
  }
}

// `index` is that of the exchange that made it.
pub data Pair { recorded: json.RawJson, live: json.RawJson, index: Int }
pub Pair is Json

// A cursor is a maker's index and a position among its pairs. As in the other lists, anything else
// gets the first page.
pub fn pairs_page(state: State, id: Str, wanted: Wanted) -> Page<Pair> {
  (first_index, first_position) = place_in(wanted.from) else (0, 0)
  var items = List<Pair>()
  for row in state.made.all().under(id).from((id, first_index)) {
    (index, pairs) = (row.key().1, row.value().pairs)
    for position in (if index == first_index { first_position } else { 0 })..pairs.size {
      if items.size == wanted.limit { return Page { items, next: "{index}.{position}" } }
      live = pairs.value_at(position)
      recorded = Id { ..live, name: pairs.key_at(position) }
      items.push(Pair { recorded: raw_id(recorded), live: raw_id(live), index })
    }
  }

  Page { items, next: none }
}

fn place_in(cursor: Str) -> (Size, Size)? {
  (index, position) = cursor.cut('.')
  (try Size.of(try index.to_int()), try Size.of(try position?.to_int()))
}

fn raw_id(id: Id) -> json.RawJson { raw(id.json()) else panic("an id is a value") }
