// Writes a connection's replies. The listener's own `send` ends the input too when it fails, so a
// client that hung up would lose its commands that were still waiting. This loses only replies.
import net
import tasks

const max_held_size = 64 << 10
const write_timeout = 1m  // for a client that reads nothing

pub type Replies {
  held: List<u8> = [],
  pub readonly is_client_gone: Bool = false,  // It has hung up, or has been given up on.
}

pub fn Replies.new() -> Replies { Replies {} }

// Replies are held until `flush`, so that those to a burst of commands go together.
pub fn Replies.add(edit self, reply: Str) { @held.extend("{reply}\n") }

pub fn Replies.is_full(self) -> Bool { @held.size >= max_held_size }

pub fn wait_until_canceled() { _ = tasks.sleep(forever) }

// If this has to wait for the client to read, `meanwhile` runs until it's canceled.
pub fn Replies.flush(edit self, socket: net.ConnId, meanwhile: fn() = wait_until_canceled) {
  bytes = replace(edit @held, [])
  if @is_client_gone or bytes.is_empty() { return }
  sent = if Net.write_some(socket, bytes) is :sent(size) { size } else { 0 }
  if sent == bytes.size { return }

  (_, outcome) = tasks.race(
    meanwhile,
    () => tasks.idle_write_timeout(write_timeout, () => Net.write(socket, bytes[sent..])),
  )
  if outcome is :timed_out {
    Log.line("gave up on a client that had stopped reading its replies")
  }

  @is_client_gone = outcome is not :sent
}
