import system { FakeLog, FakeStdout }

test "the demo prints three routes, and the safest" {
  var stdout = FakeStdout.new()
  code = with Console = edit stdout, Log = FakeLog.new() { main() }
  expect code == 0
  expect stdout.out.utf8_lossy() == """
    The best route, by the price of a liter of fuel:
      $0.50 to $1.49 (1/2 to 55/37)    harbor > mill > abbey > summit ($0 in tolls, 105 liters)
      $1.49 to $3.08 (55/37 to 40/13)  harbor > ford > quarry > summit ($55 in tolls, 68 liters)
      $3.08 to $4.00 (40/13 to 4)      harbor > ford > summit ($95 in tolls, 55 liters)
    The safest route to book now is harbor > ford > quarry > summit ($55 in tolls, 68 liters).
    It costs at most $36.50 more than the best, when fuel is $0.50.
    The optimizer was called 5 times.

    """
}
