import system { FakeLog, FakeStdout }

test "the hero fits in four bytes, and is changed in place" {
  var stdout = FakeStdout.new()
  code = with Console = edit stdout, Log = FakeLog.new() { main() }
  printed = stdout.out.utf8_lossy()
  expect code == 0
  expect printed.contains("Packed, it takes 32 bits. As bit fields, it takes 47.")
  expect printed.contains("Our hero is number 531199 of 2868831900, and is saved as ff1a0800.")
  expect printed.contains(`present(label("owl")), list([label("rope"), case("coins", int(17))])`)
  expect printed.contains("A purse of 41 coins is refused: expected 1 to 40, but found 41.")
}
