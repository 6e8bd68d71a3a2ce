import system { FakeLog, FakeStdout }

test "the message is rebuilt despite a damaged copy and a small buffer" {
  var stdout = FakeStdout.new()
  code = with Console = edit stdout, Log = FakeLog.new() { main() }
  expect code == 0
  expect stdout.out.utf8_lossy().lines() == [
    `cache sends "lighthouse at dawn." at 19`,
    `  holes: [0..19]`,
    `damaged sends "the old nighthouse" at 11`,
    `  rejected: the fragment disagrees with [19..20 from cache]`,
    `download sends "Meet me by" at 0`,
    `  no room for 33..38 from cache`,
    `  ready: "Meet me by" [0..10 from download]`,
    `  holes: [10..19, 33..38]`,
    `mirror sends " the old " at 10`,
    `  ready: " the old lighthouse at " [10..19 from mirror, 19..33 from cache]`,
    `  holes: [33..38]`,
    `mirror sends "dawn." at 33`,
    `  ready: "dawn." [33..38 from mirror]`,
    `  holes: []`,
    `finished: true`,
  ]
}
