// Waits for something that another core has. That usually takes less time than a sleep would.
import tasks

const tries_before_sleeping = 300

pub data Wait { tries: Size = 0 }

// Call this between tries.
pub fn Wait.pause(edit self) {
  @tries += 1
  if @tries < tries_before_sleeping { _ = tasks.yield_now() } else { _ = tasks.sleep(20us) }
}
