// Killing the server, and starting it again on the data that it had saved.
import server/scenarios { kill, start }

pub fn while_down(meanwhile: fn()) {
  kill()
  meanwhile()
  start([])
}

pub fn restart() {
  while_down(() => {})
}
