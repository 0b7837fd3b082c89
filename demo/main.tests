import system { FakeLog, FakeStdout }

test "the cart stays within its bounds, and only the glitch is rejected" {
  var stdout = FakeStdout.new()
  code = with Console = edit stdout, Log = FakeLog.new() { main() }
  expect code == 0

  output = stdout.out.utf8_lossy()
  lines = output.lines()
  expect lines.size == 13
  for line in lines[1..] {
    numbers = line.words().filter_map(word => word.to_float())
    [second, position, from, to, speed, slowest, fastest, ..] = numbers else panic("it's too short")
    expect from <= position <= to and slowest <= speed <= fastest
    expect line.contains("can't be right") == (second == 8.0)
    if second == 12.0 { expect fastest - slowest < 1.0 }
  }
}
