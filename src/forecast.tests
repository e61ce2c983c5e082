import random
import ./chunker { ChunkSize }
import ./plain { Demand }
import ./samples { catalog_with }

type Drives = Int where 1 <= it <= 9

fn check_forecast(demands: [Demand], drives: DriveCount, allowance: Size) {
  catalog = catalog_with(demands)
  ranked = Ranking.new(catalog, drives)
  forecast = Forecast.new(catalog, ranked)
  policy = ranked.policy_for(allowance, u8(drives - 1))

  placements = plain.place(demands, drives, policy)
  expect forecast.overhead(policy) == plain.overhead(placements, drives)
  expect forecast.risk(policy) == plain.risk(placements)
}

test "the forecast is exactly what the plain layout gives" (
  pairs: List<(ChunkSize, u8)>,
  drives: Drives,
  percent: u8,
) {
  demands = pairs.map(((size, weight)) => Demand { size, weight })
  check_forecast(demands, drives, demands.sum(demand => demand.size) * percent / 100)
}

test "so it is over many blocks, with tiny chunks, and with weights whose sum is rounded" {
  var rng = random.new(1)
  (largest, heaviest) = (each(2, 65_536), each(3, 1 << 20, 1 << 52))
  demands = List.filled_by(1000, _ => Demand {
    size: 1 + rng.below(largest),
    weight: rng.below(heaviest) / (1 + rng.below(100)),
  })

  check_forecast(demands, each(3, 12), 300 * largest)
}
