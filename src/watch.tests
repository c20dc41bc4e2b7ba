import sim
import ./shapes { any_river, any_scenario }

test "the lanes' margins are those of the plain profiles" (_seed: u8) {
  (sections, _) = any_river(1 + Sim.below(6))
  scenarios = List.filled_by(40 - Sim.below(40), _ => any_scenario())
  expect margins(sections, scenarios) == plain_margins(sections, scenarios)
}
