import system { FakeEnv, FakeLog, FakeStdout }

fn output_for(take arguments: List<Text>) -> List<Text> {
  var stdout = FakeStdout.new()
  code = with Console = edit stdout, Log = FakeLog.new(), Env = FakeEnv { arguments } { main() }
  expect code == 0
  stdout.out.utf8_lossy().lines().map(line => "{line}")
}

test "the demo corrects commands and matches barcodes" {
  expect output_for([]) == [
    "psuh: did you mean push?",
    "stats: did you mean status or stash or start?",
    "commit: ok",
    "rebase: no such command",
    "ACGTACGT: soil, at distance 0",
    "ACTGACGT: soil, at distance 1",
    "TTGCCAA: river, at distance 1",
    "TTGGCCAT: ambiguous",
    "GGGGGGGG: no sample",
  ]
}

test "the demo corrects its arguments" {
  expect output_for(["chekout"]) == ["chekout: did you mean checkout?"]
}
