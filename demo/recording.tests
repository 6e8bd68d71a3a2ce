import system { FakeLog, FakeStdout }

test "silence takes the place of each lost packet" {
  var stdout = FakeStdout.new()
  code = with Stdout = edit stdout, Log = FakeLog.new() { main() }
  expect code == 0 and stdout.out == concat(["ab", [128, 128], "efgh", [128, 128]])
}

test "a long silence is written in full" {
  size = each(4095, 4096, 4097, 10_000)
  var buffer = Buffer<u8>.new(:first_wins), stdout = FakeStdout.new()
  _ = buffer.add(size, "z", "radio")
  with Stdout = edit stdout { write_what_is_ready(edit buffer, patience: 1) }
  expect stdout.out == concat([List.filled(size, u8(128)), "z"])
}
