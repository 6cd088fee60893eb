import system { FakeLog, FakeStdout }

test "the farm is upgraded on the second try" {
  var stdout = FakeStdout.new()
  code = with Console = edit stdout, Log = FakeLog.new() { main() }
  expect code == 0
  expect stdout.out.utf8_lossy() == """
    measured: 7 objects with 18 fields to copy, 4 to collect, 160 bytes of new heap and 200 of tables
    refused: can't convert the Mast at farm[2].turbine.mast: wind is -1, which doesn't fit in u32
    the old heap is unchanged: true
    upgraded: 3392 bytes became 160
    turbine 0: 4000000000 kWh, limit 14.5, wind 11 from the mast at byte 32
    turbine 1: 4000000001 kWh, limit 14.5, wind 11 from the mast at byte 32
    turbine 2: 4000000002 kWh, limit 14.5, wind 0 from the mast at byte 48
    turbine 3: 4000000003 kWh, limit 14.5, wind 0 from the mast at byte 48

    """
}
