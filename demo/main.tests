import system { FakeLog, FakeStdout }

test "only the gauge study's limits are marked" {
  var stdout = FakeStdout.new()
  code = with Console = edit stdout, Log = FakeLog.new() { main() }
  expect code == 0
  expect stdout.out.utf8_lossy() == """
    For a 2% false-accept risk:
    lower limit 9.959 mm (spec 9.95, band 0.009)
    upper limit 10.041 mm (spec 10.05, band 0.009)
    A reading of 10.045: reject

    For a gauge that reads in inches:
    lower limit 0.3921 in (spec 0.391732284, band 0.000367716)
    upper limit 0.3953 in (spec 0.395669291, band 0.000369291)

    A ruler is refused: no window is left between the accept limits

    For a gauge study:
    lower limit 9.946 mm (spec 9.95, band -0.004) [CHARACTERIZATION ONLY]
    upper limit 10.054 mm (spec 10.05, band -0.004) [CHARACTERIZATION ONLY]
    A reading of 10.052: accept_for_characterization

    For a whole part:
    diameter: lower limit 9.959 mm (spec 9.95, band 0.009)
    diameter: upper limit 10.041 mm (spec 10.05, band 0.009)
    flatness: upper limit 0.042 mm (spec 0.05, band 0.008)

    part SN-1: hold
    diameter: 10.045 mm hold
    flatness: 12 um accept

    """
}
