// Ten billion steps can take a dose past 2^53, where an F64 would drop the odd units.
test "a dose is still counted exactly after the longest cook" {
  var band = Band.new()
  band.doses[0][0][0] = 10_000_000_000 * state.most_dose
  band.new_doses[0][0][0] = no_dose + 1.0
  band.count_doses(0, proof_only(State.cold().doses))
  expect band.doses[0][0][0] == 10_000_000_000 * state.most_dose + 1
}
