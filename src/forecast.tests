import random
import sim
import ./forecast_model
import ./samples { some_ledger }

// Few of the walk's forecasts have a tipping point, so this draws many more, with no server.
test "tipping points match the model" (seed: sim.Seed) {
  var rng = random.new(seed), points = 0
  for _ in 0..400 {
    ledger = Ledger { ..some_ledger(edit rng), is_final: rng.below(10) == 0 }
    shown = of(ledger, Map()) catch work.TooLarge(_) { continue }
    for line in shown.lines {
      expect line.tipping_point == forecast_model.tipping_point(line.code, shown.expected, ledger)
    }

    points += shown.lines.count(line => line.tipping_point is not none)
  }

  expect points > 0
}
