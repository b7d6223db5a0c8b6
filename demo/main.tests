import system { FakeLog, FakeStdout }

test "the bagels go short between one sack's expiry and the next one's delivery" {
  var stdout = FakeStdout.new()
  code = with Console = edit stdout, Log = FakeLog.new() { main() }
  expect code == 0
  expect stdout.out.utf8_lossy().lines() == [
    "rolls: 20 kg from sack A",
    "baguettes: 5 kg from sack A, 10 kg from sack B",
    "bagels: 10 kg short",
    "tin loaves: 18 kg from sack C",
    "sack A: 20 kg in rolls, 5 kg in baguettes",
    "sack B: 10 kg in baguettes, 15 kg expired",
    "sack C: 18 kg in tin loaves, 7 kg left",
  ]
}
