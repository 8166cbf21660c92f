// Takes the server through drawn waits and restarts.
import server/scenarios { kill, power_loss, send_sigterm, wait }

type Seconds = Int where 0 <= it <= 4

pub type Step = pass(Seconds) | kill | lose_power | shut_down

// The server is running again each time that `look` is called.
pub fn look_after_each(steps: [Step], look: fn()) {
  for step in steps {
    match step {
      :pass(seconds) => wait(1s * seconds + 300ms)
      :kill => kill()
      :lose_power => power_loss()
      :shut_down => send_sigterm()
    }

    if step is not :pass(_) { scenarios.start([]) }
    look()
  }
}
