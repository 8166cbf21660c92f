// Sessions that have just keys and times, for the tests of progress and of room.
import ./progress { Progress }

pub type Millisecond = Int where 0 <= it <= 6
pub data Recorded { key: u8, start: Millisecond, length: Millisecond, diverges: Bool }

pub fn Recorded.key_text(self) -> Text { "{@key % 3}" }

pub fn open_all(edit progress: Progress, session: [Recorded]) {
  while session.get(progress.opened_count) is some(next)
      and progress.can_open(Moment.from_ms(next.start)) {
    progress.open_next(next.key_text(), Moment.from_ms(next.start + next.length))
  }
}

pub fn timed(key: u8, start: Millisecond, length: Millisecond) -> Recorded {
  Recorded { key, start, length, diverges: false }
}
