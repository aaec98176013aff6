import system { FakeLog, FakeStdout }

test "maintenance is silent, and the incident pages within the stated delay" {
  set_time_limit(120s)
  var stdout = FakeStdout.new()
  code = with Console = edit stdout, Log = FakeLog.new() { main() }
  expect code == 0
  expect stdout.out.utf8_lossy() == """
    If 10% fail, page fires within 11 minutes.
    If 10% fail, ticket fires within 24 minutes.
    If 1% fail, page may never fire.
    If 1% fail, ticket fires within 220 minutes.

    Maintenance starts at 2027-01-08T02:00:00.000Z, and the incident at 2027-01-08T09:00:00.000Z.
    2027-01-08T09:09:00.000Z firing [page], 72% left, gone in 540 minutes at this pace
    2027-01-08T09:21:00.000Z firing [page, ticket], 60% left, gone in 187 minutes at this pace
    2027-01-08T09:45:00.000Z firing [ticket], 42% left, gone in 68 minutes at this pace
    2027-01-08T10:09:00.000Z firing [], 43% left, gone in 89 minutes at this pace

    """
}
