import system { FakeLog, FakeStdout }

test "the demo's records line up, and it shows each kind of lookup" {
  var stdout = FakeStdout.new()
  with Console = edit stdout, Log = FakeLog.new() { expect main() == 0 }
  expect stdout.out.utf8_lossy() == """
    Customers: 100671 (96347 to 105186), really 100000
    With tickets: 19372 (17254 to 21740), really 20000
    Without: 81490 (77086 to 86141), really 80000
    Paid by those with tickets: $854932, really $920000
    Customer 93190 paid $81, and asked about login and refund
    Customer 93190 has 2 tickets
    Customer 7072 has no tickets
    Customer 1 is outside the sample

    """
}
