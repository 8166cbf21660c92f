import ./timelines { Recorded, open_all, timed }

test "requests that overlapped are due together, unless they share a key" {
  var progress = Progress()
  open_all(edit progress, [timed(0, 0, 5), timed(0, 1, 5), timed(1, 2, 3), timed(2, 5, 1)])
  expect progress.due_indexes() == [0, 2]

  progress.close(0, false)
  expect progress.due_indexes() == [1, 2]
}

test "only so many exchanges are open at once" {
  var progress = Progress()
  open_all(edit progress, List.filled(100, timed(0, 0, 1)))
  expect progress.open.size == 64
}

test "in any order of replies, each exchange is checked once, after all that it depends on" (
  unsorted: List<Recorded>,
  choices: List<u8>,
) {
  session = unsorted.sorted_by(it => it.start)
  var progress = Progress(), checked = List<Size>()
  loop {
    open_all(edit progress, session)
    due = progress.due_indexes()
    if due.is_empty() { break }

    for index in due {
      expect not checked.has(index)
      for earlier in 0..index {
        is_cause = session[earlier].key_text() == session[index].key_text()
          or session[earlier].start + session[earlier].length <= session[index].start
        if is_cause { expect checked.has(earlier) }
      }
    }

    answered = due[Int(choices.get(checked.size) else 0) % due.size]
    progress.close(answered, session[answered].diverges)
    checked.push(answered)
    expect progress.first_divergence == checked.filter(index => session[index].diverges).min()
    if progress.has_final_divergence() {
      expect progress.first_divergence == session.find_where(it => it.diverges)
    }
  }

  expect checked.size == session.size
  expect progress.has_final_divergence() == session.any(it => it.diverges)
  expect progress.divergence_count == session.count(it => it.diverges)
}

test "an exchange waits for its ids' makers, and holds back only those with its key" {
  var progress = Progress()
  session: [(Str, List<Size>)] = [("a", []), ("b", []), ("c", [0, 1]), ("c", []), ("d", [])]
  for (key, makers) in session { progress.open_next(key, Moment.epoch(), makers) }
  expect progress.due_indexes() == [0, 1, 4]

  progress.close(1, false)
  expect progress.due_indexes() == [0, 4]

  progress.close(0, true)
  progress.open_next("e", Moment.epoch(), makers: [0])
  expect progress.due_indexes() == [2, 4, 5]
}
