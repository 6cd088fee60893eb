import system { FakeLog, FakeStdout }

test "the farm is upgraded on the second try" {
  var stdout = FakeStdout.new()
  code = with Console = edit stdout, Log = FakeLog.new() { main() }
  expect code == 0
  expect stdout.out.utf8_lossy() == """
    measured: 7 objects with 18 fields to copy, 4 to collect, 160 bytes of new heap and 200 of tables
    surveyed: Mast.wind: 2 won't fit in u32, from -999 to -1
      wind is -1 at farm[0].turbine.mast
      wind is -999 at farm[2].turbine.mast
    added a rule: replace -1 by 4294967295 in Mast.wind
    surveyed: Mast.wind: 1 won't fit in u32, from -999 to -999
      wind is -999 at farm[2].turbine.mast
    refused: can't convert the Mast at farm[2].turbine.mast: wind is -999, which doesn't fit in u32
    the old heap is unchanged: true
    upgraded: 3392 bytes became 160
    turbine 0: 4000000000000 Wh, limit 14.5, wind 4294967295 from the mast at byte 32
    turbine 1: 4000000001000 Wh, limit 14.5, wind 4294967295 from the mast at byte 32
    turbine 2: 4000000002000 Wh, limit 14.5, wind 0 from the mast at byte 48
    turbine 3: 4000000003000 Wh, limit 14.5, wind 0 from the mast at byte 48

    """
}
