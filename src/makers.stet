// Works out, from the recording alone, which exchange of a session makes each id.
import ./exchange { Exchange }
import ./message_ids
import ./pointers { Pattern }

pub data Makers {
  // The maker's index, by the id's name. An id that has no maker isn't here.
  by_id: Map<Text, Size> = Map(),
  // By index, the other exchanges that make an id in its request or its reply.
  needed_by: Map<Size, List<Size>> = Map(),
}

pub fn of(
  exchange_count: Size,
  in_requests: [Pattern],
  in_replies: [Pattern],
  exchange_at: fn(Size) -> Exchange,
) -> Makers {
  var makers = Makers {}
  var known_already = Set<Text>()  // The service had these before any reply gave them.
  for index in 0..exchange_count {
    recorded = exchange_at(index)
    var needed = Set<Size>()
    message_ids.each_in_request(recorded.request, in_requests, id => {
      if makers.by_id.get(id.name) is some(maker) {
        needed.add(maker)
      } else {
        known_already.add(id.name)
      }
    })

    message_ids.each_in_reply(recorded.reply, in_replies, id => {
      if known_already.has(id.name) { return }
      maker = makers.by_id.get_or_insert(id.name, index)
      if maker != index { needed.add(maker) }
    })

    if not needed.is_empty() { makers.needed_by[index] = needed.into_list() }
  }

  makers
}
