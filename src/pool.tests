fn Pool.costs(self) -> List<Cost> { List.filled_by(@needs.size, cause => @cost(cause)) }

test "the odd nanojoules go to the first members, and not to the causes between them" {
  var pool = Pool.new(6)
  for cause in [5, 1, 3] { pool.add_need(cause, 1) }
  pool.charge(11, 10, true)
  expect pool.costs().map(cost => cost.energy) == [0, 40, 0, 40, 0, 30]
}

test "a cause would save the power only while nothing else needs it" {
  var pool = Pool.new(2)
  pool.add_need(1, 1)
  pool.charge(10, 1, true)
  pool.charge(10, 2, false)
  pool.add_need(0, 1)
  pool.charge(10, 4, true)
  expect pool.costs() == [Cost { energy: 20 }, Cost { energy: 50, saving: 10 }]
}

type Causes = Int where 1 <= it <= 40
type Step = begin(u8) | end(u8) | charge(power: u8, time: u8, is_only_app: Bool)

test "a pool agrees with dealing each nanojoule to its members in turn" (
  causes: Causes,
  steps: List<Step>,
) {
  var pool = Pool.new(causes), spans = List<Int>(), costs = List.filled(causes, Cost {})
  for step in steps {
    match step {
      :begin(choice) => {
        spans.push(choice % causes)
        pool.add_need(choice % causes, 1)
      }
      :end(choice) => if spans.size > 0 { pool.add_need(spans.remove(choice % spans.size), -1) }
      :charge(power, time, is_only_app) => if spans.size > 0 {
        pool.charge(power, time, is_only_app)
        members = Set.of(spans).keys().sorted()
        for dealt in 0..Int(power) {
          edit cost = costs[members[dealt % members.size]]
          cost.energy += time
          if is_only_app and members.size == 1 { cost.saving += time }
        }
      }
    }

    expect pool.members == Set.of(spans).size and pool.costs() == costs
  }
}
