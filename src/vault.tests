test "a run is opened only if what's selected is within the limit" {
  event = Event { energy_gev: 5, zenith_deg: 120, charge_pe: 50, track_score: 0.9 }
  var vault = Vault.new()
  vault.seal(1, [event, event])
  vault.seal(2, [event])
  vault.seal(3, [])
  runs: Set<RunNumber> = Set.of([1, 2, 3])
  counted = vault.open(Selection {}, runs, limit: 3) else panic("three events are within the limit")
  expect counted.map((_, events) => events.size) == [2, 1, 0]
  expect vault.open(Selection {}, runs, limit: 2) is none
}
