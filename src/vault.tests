test "each run gets its own count, even if it's empty" {
  event = Event { energy_gev: 5, zenith_deg: 120, charge_pe: 50, track_score: 0.9 }
  var vault = Vault.new()
  vault.seal(1, [event, event])
  vault.seal(2, [event])
  vault.seal(3, [])
  proposal = Proposal {
    description: "All",
    selection: selection.Selection {},
    runs: Set.of([1, 2, 3]),
  }

  expect vault.open(proposal, 1).by_run == Map.of_pairs([(1, 2), (2, 1), (3, 0)])
}
