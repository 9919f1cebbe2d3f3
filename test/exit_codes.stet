// Starts the built server in ways that can't work, and checks its exit code.
import exec
import ./harness { server_command, start_server }

fn expect_exit(options: [Text], code: Int) {
  status = exec.run(server_command(options), timeout: 10s).status
  if status != :exited(code) { panic("expected exit code {code}, and got {status}") }
}

fn main() {
  expect_exit(["--height", "1999"], 2)
  expect_exit(["--height", "50001"], 2)
  expect_exit(["--length", "999"], 2)
  expect_exit(["--capacity", "0"], 2)

  // The port is in use.
  server = start_server()
  expect_exit([], 1)
  _ = exec.stop(server, :term, 10s)
}
