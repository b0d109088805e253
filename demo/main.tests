import system { FakeLog, FakeStdout }

test "the demo reports each split and merge of the storm" {
  var stdout = FakeStdout.new()
  code = with Console = edit stdout, Log = FakeLog.new() { main() }
  expect code == 0
  expect stdout.out.utf8_lossy().trim() == """
    plant-ashby is down
      there's another way
    brill-croft is down
      there's another way
    croft-dunmow is down
      piece 0 has power: plant, ashby, brill, croft
      piece 6 is dark: dunmow, elstow
    plant-ashby is down
      piece 0 is dark: ashby, brill, croft
      piece 7 has power: plant
    plant-elstow is up
      piece 6 takes in piece 7
      it now has 3 of the 6 places
    dunmow-brill is up
      piece 0 takes in piece 6
      it now has 6 of the 6 places
    """
}
