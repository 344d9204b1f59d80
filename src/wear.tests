import ./crew { Chore }
import ./helpers { harbor_of }
import ./plain

// Returns the height and the yearly wear of each spot of the part that the log saw last.
fn rates(lines: [Str]) -> List<Text> {
  parts = harbor_of(lines.join("\n")).parts
  of(parts[parts.size - 1]).map(wear => {
    "{wear.height}: {wear.rate.map(rate => rate.per_year().to_fixed(1)) else "unknown"}"
  })
}

test "a new part wears from its full size, and a used one needs two measurements" {
  expect rates(["2020-10-01 A: S1 20 new", "2022-10-01 A: S1 20 19"]) == ["0.00: 0.5"]
  expect rates(["2020-10-01 A: S1 20 used", "2022-10-01 A: S1 20 19"]) == ["0.00: unknown"]
  expect rates(["2020-10-01 A: S1 20 used 19.4", "2022-10-01 A: S1 20 19"]) == ["0.00: 0.2"]
}

test "a replacement has no rate from the part before it" {
  expect rates(["2020-10-01 A: S1 20 new", "2021-10-01 A: S1 20 17", "2022-10-01 A: S1 20 new 20"])
    == ["0.00: unknown"]
}

test "neither quiet early years nor a quiet last year hide fast wear" {
  expect rates(["2010-10-01 A: S1 20 new", "2020-10-01 A: S1 20 20", "2021-10-01 A: S1 20 19"])
    == ["0.00: 1.0"]
  expect rates(["2019-10-01 A: S1 20 new", "2020-10-01 A: S1 20 18", "2021-10-01 A: S1 20 18"])
    == ["0.00: 1.0"]
}

test "a thicker measurement doesn't undo wear" {
  expect rates(["2019-10-01 A: S1 20 new", "2020-10-01 A: S1 20 18", "2021-10-01 A: S1 20 19"])
    == ["0.00: 1.0"]
  expect rates(["2019-10-01 A: S1 20 new", "2020-10-01 A: S1 20 21"]) == ["0.00: 0.0"]
}

test "years ashore don't water the rate down" {
  expect rates([
    "2010-10-01 A: S1 20 new",
    "2011-10-01 A: lifted",
    "2020-10-01 B: S1 20 from:A/S1@2010-10-01",
    "2021-10-01 B: S1 20 18",
  ]) == ["0.00: 1.0"]
}

test "a turned chain with no partners gets its fastest rate all over, until it's measured again" {
  (fitted, turned) = ("2019-10-01 A: C1 20x8 new", "2020-10-01 A: C1 20x8 rev 19.8@1 18@8")
  expect rates([fitted, turned]) == ["8.00: 2.0", "1.00: 2.0"]
  expect rates([fitted, turned, "2021-10-01 A: C1 20x8 18.3@1 18@8"]) == ["8.00: 1.0", "1.00: 1.5"]
}

test "after 180 days, a spot with a partner gets its rate from since the turn alone" {
  (fitted, turned) = ("2019-10-01 A: C1 20x8 new", "2020-10-01 A: C1 20x8 rev 19.8@0 19@4 18@8")
  expect rates([fitted, turned, "2021-10-01 A: C1 20x8 18.3@0 18.9@4 18@8"])
    == ["8.00: 0.0", "4.00: 0.1", "0.00: 1.5"]
}

test "until then it has its partner's old rate, or its own since the turn if that's faster" {
  (fitted, turned) = ("2019-10-01 A: C1 20x8 new", "2020-10-01 A: C1 20x8 rev 19.8@0 19@4 18@8")
  expect rates([fitted, turned]) == ["8.00: 0.2", "4.00: 1.0", "0.00: 2.0"]
  expect rates([fitted, turned, "2020-12-13 A: C1 20x8 19.8@0 17.9@8"])
    == ["8.00: 0.5", "4.00: 1.0", "0.00: 2.0"]
}

test "a loss since the turn counts from what the old rate left, and over at least 180 days" {
  (fitted, measured) = ("2019-10-01 A: C1 20x8 new", "2020-10-01 A: C1 20x8 18@0 20@8")

  // The worn end loses its next 0.1 mm in 18.3 days.
  later = "2021-01-01 A: C1 20x8 17@8"
  expect rates([fitted, measured, "2020-10-19 A: C1 20x8 rev", later])[0] == "8.00: 2.0"
  expect rates([fitted, measured, "2020-10-20 A: C1 20x8 rev", later])[0] == "8.00: 1.8"
}

test "a spot that its old rate would have worn through by the turn shows no loss since" {
  expect rates([
    "2000-10-01 A: C1 20x8 new",
    "2001-10-01 A: C1 20x8 10@0 19.9@8",
    "2020-10-01 A: C1 20x8 rev",
    "2021-10-01 A: C1 20x8 0@8",
  ])[0] == "8.00: 0.1"
}

test "rates are traded only if both partners were watched where they hung before" {
  (fitted, moved) = ("2018-10-01 B: C1 20x8 new", "2019-10-01 A: C1 20x8 from:B/C1 19@0")
  turned = "2020-10-01 A: C1 20x8 rev 19.8@0 18@8"
  expect rates([fitted, moved, turned]) == ["8.00: 1.0", "0.00: 1.0"]
  expect rates([fitted, "{moved} 19.9@8", turned]) == ["8.00: 0.1", "0.00: 1.0"]
}

test "a second turn trades the rates that were measured between the two" {
  expect rates([
    "2019-10-01 A: C1 20x8 new",
    "2020-10-01 A: C1 20x8 rev 19.8@0 18@8",
    "2021-10-01 A: C1 20x8 rev 17.9@0 18.3@8",
  ]) == ["0.00: 1.5", "8.00: 0.1"]
}

test "a line that fits or cuts a chain as it turns it makes no partners" {
  turned = "2020-10-01 A: C1 20x8 rev {each("from:A/C1", "cut:0/0")} 19.8@0 18@8"
  expect rates(["2019-10-01 A: C1 20x8 new", turned, "2021-10-01 A: C1 20x8 18.3@0 18@8"])
    == ["8.00: 1.0", "0.00: 1.5"]
}

test "nor does one that changes the length of chain below it" {
  lines = ["2019-10-01 A: C1 30x5 new; C2 20x8 new", "2020-10-01 A: C2 20x8 rev 19.8@0 18@8"]
  expect rates(lines) == ["8.00: 2.0", "0.00: 2.0"]
}

test "a moved chain gets its fastest rate all over, until it's measured again" {
  (fitted, moved) = ("2019-10-01 A: C1 20x8 new", "2020-10-01 B: C1 20x8 from:A/C1 18@0 19.8@8")
  expect rates([fitted, moved]) == ["0.00: 2.0", "8.00: 2.0"]
  expect rates([fitted, moved, "2021-10-01 B: C1 20x8 19.6@8"]) == ["0.00: 2.0", "8.00: 0.2"]
  expect rates([fitted, "2020-10-01 A: C1 20x8 18@0 19.8@8"]) == ["0.00: 2.0", "8.00: 0.2"]
}

test "a spot that was measured when new wears from that measurement" {
  expect rates(["2020-10-01 A: S1 20 new 19.4", "2022-10-01 A: S1 20 19"]) == ["0.00: 0.2"]
}

test "metal that's cut off is left out, but shows how fast the rest may wear" {
  expect rates([
    "2019-10-01 A: C1 20x8 new",
    "2020-10-01 A: C1 20x8 15@0 19@8",
    "2020-10-02 A: C1 20x6 cut:2/0",
  ]) == ["6.00: 5.0"]
}

fn expect_plain_spots(yard: crew.Yard) {
  for (piece, part) in yard.fitted() {
    found = of(part).map(spot => {
      per_day = spot.rate.map(rate => F64(rate.loss.units) / F64(rate.days))
      (spot.height.units, spot.latest.thickness.units, spot.latest.date, per_day)
    })

    expect found == plain.spots(piece).map(spot => {
      (spot.height * 100, spot.thickness, spot.measured, spot.pace.map(pace => pace.per_day()))
    })
  }
}

test "each spot's thickness and rate are those of a plain model" (
  days: List<List<Chore>>,
  seed: u32,
) {
  expect_plain_spots(crew.yard_after(days, seed))
}

test "so are those of a chain that's often turned" (turns: crew.Turns, seed: u32) {
  expect_plain_spots(crew.yard_after(crew.turning_days(turns), seed, skip_chance: 0.3))
}

test "used metal that's measured once takes the others' rate, unless they show no wear" {
  (fitted, later) = ("2020-10-01 A: C1 20x8 used 19@8", "2021-10-01 A: C1 20x8")
  expect rates([fitted, "{later} 17@0 18@8"]) == ["0.00: 1.0", "8.00: 1.0"]
  expect rates([fitted, "{later} 17@0 19@8"]) == ["0.00: unknown", "8.00: 0.0"]
  expect rates([fitted, "{later} 19@0 19@8"]) == ["0.00: unknown", "8.00: 0.0"]
}
