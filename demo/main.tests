import system { FakeLog, FakeStdout }

test "the demo tells its story" {
  var stdout = FakeStdout.new()
  code = with Console = edit stdout, Log = FakeLog.new() { main() }
  expect code == 0
  expect stdout.out.utf8_lossy() == """
    The log has 6 entries, for 39 written bytes.
    Sent 296 bytes in 7 packets, and every third reply was lost.
    couldn't edit 'menu.txt': the shore's file has changed
      ship:  Fish stew, day 7
      shore: Green salad
    couldn't create 'tours': the name is taken ashore
      shore: See the brochure
    couldn't create 'tours/oslo.txt': it depends on 'tours'
      ship:  Fjord, 9:00
    Ashore there's now:
      crew/rota.txt: Ann, Bo
      menu.txt: Green salad
      passengers.txt: 65000 bytes
      tours: See the brochure
    A catch-up fetched 272 bytes, and every other reply was lost.
    Aboard there's now:
      menu.txt: Green salad
      passengers.txt: 65000 bytes
      staff/rota.txt: Ann, Bo
      till.txt: 5 teas
      tours: See the brochure
      weather.txt: Calm
    Put off: till.txt

    """
}
