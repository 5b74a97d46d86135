import system { FakeLog, FakeStdout }

test "the demo prints its scans in order, and a node that shrinks" {
  var stdout = FakeStdout.new()
  code = with Console = edit stdout, Log = FakeLog.new() { main() }
  expect code == 0
  expect stdout.out.utf8_lossy() == """
    Every sale:
      east 2027-01-07 Ed $25
      east 2027-01-05 Al $90
      east 2027-01-05 Bo $40
      east 2026-12-30 Di $15
      west 2027-01-05 Cy $75
    The east on 5 January:
      east 2027-01-05 Al $90
      east 2027-01-05 Bo $40
    The east in January:
      east 2027-01-07 Ed $25
      east 2027-01-05 Al $90
      east 2027-01-05 Bo $40
    100 keys: NodeCounts \{ node4: 0, node16: 0, node48: 0, node256: 1 }
    36 keys: NodeCounts \{ node4: 0, node16: 0, node48: 1, node256: 0 }
    12 keys: NodeCounts \{ node4: 0, node16: 1, node48: 0, node256: 0 }
    3 keys: NodeCounts \{ node4: 1, node16: 0, node48: 0, node256: 0 }
    1 key: NodeCounts \{ node4: 0, node16: 0, node48: 0, node256: 0 }

    """
}
