import json
import ./exchange { Reply, Request }

type Small = Int where 0 <= it <= 5

// The ids in an exchange's path, which are strings, and in its reply, which are numbers.
data Mentions { asked: List<Small>, told: List<Small> }

fn makers_in(session: [Mentions]) -> Makers {
  of(session.size, [[:named("path"), :any]], [[:named("body"), :any]], index => Exchange {
    started_at: Moment.epoch(),
    ended_at: Moment.epoch(),
    request: Request {
      method: "GET",
      path: "/" + session[index].asked.map(id => "{id}").join("/"),
    },
    reply: Reply { status: 200, body: :text(json.encode(session[index].told)) },
  })
}

// The rule in its own words.
fn maker_of(session: [Mentions], id: Small) -> Size? {
  earliest = try session.find_where(it => it.told.has(id))
  if session[..=earliest].any(it => it.asked.has(id)) { none } else { earliest }
}

test "an id that a request had first has no maker" {
  makers = makers_in([
    Mentions { asked: [1], told: [] },
    Mentions { asked: [2], told: [1, 2, 3] },
    Mentions { asked: [1, 3], told: [3] },
  ])
  expect makers.by_id.into_list() == [("3", 1)]
  expect makers.needed_by.into_list() == [(2, [1])]
}

test "each id has the maker that the rule gives, and each exchange needs its ids' makers" (
  session: List<Mentions>,
) {
  makers = makers_in(session)
  for id in 0..=5 { expect makers.by_id.get("{id}") == maker_of(session, id) }
  for index, it in session {
    needed = (it.asked + it.told).filter_map(id => maker_of(session, id)).filter(at => at != index)
    expect Set.of(makers.needed_by.get(index) else []) == Set.of(needed)
    expect needed.all(maker => maker < index)
  }
}
