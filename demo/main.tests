import system { FakeLog, FakeStdout }

test "the demo shows each edit tidied" {
  var stdout = FakeStdout.new()
  code = with Console = edit stdout, Log = FakeLog.new() { main() }
  printed = stdout.out.utf8_lossy()
  expect code == 0
  expect printed.contains("tidied: We ate. [+We laughed. +]We left.\n0 characters longer")
  expect printed.contains("tidied: A [-quick-][+tired+] fox.\n2 characters longer")
  expect printed.contains("tidied: The [+cow and the +]cat.\n0 characters longer")
  expect printed.contains("tidied:\n+ @cached\n+ def width(): ...\n+ \n  @cached\n")
}
