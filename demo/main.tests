import system { FakeLog, FakeStdout }

const report = """
  Between Frankfurt and Chicago: 170 Gb/s
    London to New York, 100
    Paris to Ashburn, 60
    Reykjavik to New York, 10
  The weakest cut overall: 30 Gb/s
    Reykjavik to London, 20
    Reykjavik to New York, 10
  Groups that stay in touch unless 500 Gb/s or more fails:
    London, Paris, Amsterdam, Frankfurt
    New York, Ashburn
    Chicago
    Reykjavik
  What it takes to split each group:
    30 Gb/s: London, Paris, Amsterdam, Frankfurt, New York, Ashburn, Chicago, Reykjavik
      170 Gb/s: London, Paris, Amsterdam, Frankfurt, New York, Ashburn, Chicago
        400 Gb/s: New York, Ashburn, Chicago
          1060 Gb/s: New York, Ashburn
        800 Gb/s: London, Paris, Amsterdam, Frankfurt
          860 Gb/s: London, Paris
          1200 Gb/s: Amsterdam, Frankfurt
  Between Frankfurt and Chicago again:
  The cheapest upgrade: 500 Gb/s for $298,000
    Widen London to New York by 100
    Widen Paris to Ashburn by 140
    Widen New York to Chicago by 100
    Lay Amsterdam to Ashburn, 90
  The most for $100,000: 312 Gb/s for $99,800
    Widen London to New York by 2
    Widen Paris to Ashburn by 140
  700 Gb/s is out of reach. The most is 600, without more offers to:
    Chicago
  """

test "the demo finds the Atlantic and Iceland to be the weak spots, and plans an upgrade" {
  var stdout = FakeStdout.new()
  code = with Console = edit stdout, Log = FakeLog.new() { main() }
  expect code == 0
  expect stdout.out.utf8_lossy() == "{report}\n"
}
