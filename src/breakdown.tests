import ./helpers { app_in, model_of }

// The powers are 100, 1000, 600 and 200 microwatts, so that the sums are easy to follow.
const phone = "IDLE 0.005 AWAKE 0.1 SEND 1 TAIL 0.6 50 TAIL 0.2 100"

// Returns the energy and the saving of each of a's causes.
fn costs_for(model_text: Str, lines: [Text]) -> List<(Int, Int)> {
  costs = app_in(lines, "a").breakdown(model_of(model_text)).costs
  costs.map(cost => (cost.energy, cost.saving))
}

test "it's the app's portion that's split, so its causes take nothing from another app" {
  expect costs_for(phone, ["0 WAKE b x", "0 WAKE a x", "0 WAKE a y", "10 TICK"])
    == [(250, 0), (250, 0)]
}

test "a cause pays once, however many of its transmissions overlap or name the app" {
  expect costs_for(phone, ["10 SENT s 10 FOR a a", "10 SENT s 10 FOR a", "10 SENT a 10"])
    == [(5000, 0), (5000, 0)]
}

test "a sender that came later gets no odd nanojoule, even if its transmission began first" {
  expect costs_for("IDLE 0 AWAKE 0 SEND 0.001", ["10 SENT a 4", "10 SENT s 10 FOR a"])
    == [(4, 0), (6, 6)]
}

test "a restart cuts a cause's tail short, and one that cost nothing is still listed" {
  expect costs_for(phone, ["10 SENT a 0", "30 RESTART", "999 SENT s 0 FOR a"])
    == [(12_000, 12_000), (0, 0)]
}

test "the longest run at the highest powers fits" {
  year = units.max_millis
  highest = "IDLE 50000 AWAKE 50000 SEND 50000" + " TAIL 50000 {year}".repeat(4)
  whole = units.max_microwatts * year
  expect costs_for(highest, ["0 WAKE a x", "1 SENT a 1", "{year} WAKE a y"])
    == [(whole, whole), (whole, whole), (0, 0)]
}
