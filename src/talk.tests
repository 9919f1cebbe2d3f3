// Only a busy core makes new clients wait in line, and work takes no time in a scene. test/run.stet
// shows the harm, but a real machine's timing can hide it, so this doesn't leave it to chance.
test "new clients never wait in line, where a STOP wouldn't count against what they sent" {
  expect not options.queues_new_callers
}
