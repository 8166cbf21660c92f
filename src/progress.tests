import ./room

type Millisecond = Int where 0 <= it <= 6
data Recorded { key: u8, start: Millisecond, length: Millisecond, diverges: Bool }

fn Recorded.key_text(self) -> Text { "{@key % 3}" }

fn open_all(edit progress: Progress, session: [Recorded]) {
  while session.get(progress.opened_count) is some(next)
      and progress.can_open(Moment.from_ms(next.start)) {
    progress.open_next(next.key_text(), Moment.from_ms(next.start + next.length))
  }
}

fn timed(key: u8, start: Millisecond, length: Millisecond) -> Recorded {
  Recorded { key, start, length, diverges: false }
}

test "requests that overlapped are due together, unless they share a key" {
  var progress = Progress()
  open_all(edit progress, [timed(0, 0, 5), timed(0, 1, 5), timed(1, 2, 3), timed(2, 5, 1)])
  expect progress.due_indexes() == [0, 2]

  progress.close(0, false)
  expect progress.due_indexes() == [1, 2]
}

test "only so many exchanges are open at once" {
  var progress = Progress()
  open_all(edit progress, List.filled(100, timed(0, 0, 1)))
  expect progress.open.size == 64
}

test "in any order of replies, each exchange is checked once, after all that it depends on" (
  unsorted: List<Recorded>,
  choices: List<u8>,
) {
  session = unsorted.sorted_by(it => it.start)
  var progress = Progress(), checked = List<Size>()
  loop {
    open_all(edit progress, session)
    due = progress.due_indexes()
    if due.is_empty() { break }
    expect due.size <= width_of(session)

    for index in due {
      expect not checked.has(index)
      for earlier in 0..index {
        is_cause = session[earlier].key_text() == session[index].key_text()
          or session[earlier].start + session[earlier].length <= session[index].start
        if is_cause { expect checked.has(earlier) }
      }
    }

    answered = due[Int(choices.get(checked.size) else 0) % due.size]
    progress.close(answered, session[answered].diverges)
    checked.push(answered)
    expect progress.first_divergence == checked.filter(index => session[index].diverges).min()
    if progress.has_final_divergence() {
      expect progress.first_divergence == session.find_where(it => it.diverges)
    }
  }

  expect checked.size == session.size
  expect progress.has_final_divergence() == session.any(it => it.diverges)
  expect progress.divergence_count == session.count(it => it.diverges)
}

test "an exchange waits for its ids' makers, and holds back only those with its key" {
  var progress = Progress()
  session: [(Str, List<Size>)] = [("a", []), ("b", []), ("c", [0, 1]), ("c", []), ("d", [])]
  for (key, makers) in session { progress.open_next(key, Moment.epoch(), makers) }
  expect progress.due_indexes() == [0, 1, 4]

  progress.close(1, false)
  expect progress.due_indexes() == [0, 4]

  progress.close(0, true)
  progress.open_next("e", Moment.epoch(), makers: [0])
  expect progress.due_indexes() == [2, 4, 5]
}

fn width_of(session: [Recorded]) -> Size {
  room.width_of(session.size, index => {
    it = session[index]
    (it.key_text(), Moment.from_ms(it.start), Moment.from_ms(it.start + it.length))
  })
}

test "a session's width is the most keys that overlapped, and at most 64" {
  expect width_of([timed(0, 0, 1), timed(1, 1, 1), timed(2, 2, 0), timed(0, 2, 1)]) == 1
  expect width_of([timed(0, 0, 6), timed(0, 1, 5), timed(0, 2, 4)]) == 1
  expect width_of([timed(0, 0, 6), timed(0, 0, 1), timed(1, 2, 1), timed(2, 3, 1)]) == 2
  expect room.width_of(100, index => ("{index}", Moment.epoch(), Moment.from_ms(1))) == 64
}
