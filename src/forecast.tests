import ./crew { Chore }
import ./helpers { day, harbor_of }
import ./plain

const next_winter = Date { year: 2023, month: 11, day: 1 }

fn forecast_from(lines: [Str], limit: Percent = 80) -> Forecast {
  of(harbor_of(lines.join("\n")).parts[0], limit, next_winter)
}

fn due(date: Str) -> Outlook { :due(day(date)) }

test "wear is carried on in a straight line to the limit" {
  lines = ["2021-01-01 A: S1 20 new", "2022-01-01 A: S1 20 18"]
  expect forecast_from(lines).outlook == due("2023-01-01")
  expect forecast_from(lines, limit: 70).outlook == due("2024-01-01")
  expect forecast_from(lines, limit: 90).outlook == :worn_out
}

test "a part at its limit is worn out, even if it later measures a little more" {
  expect forecast_from(["2021-01-01 A: S1 20 used 16.1"]).outlook == :unknown
  expect forecast_from(["2021-01-01 A: S1 20 used 16"]).outlook == :worn_out
  expect forecast_from(["2021-01-01 A: S1 20 used 16", "2022-01-01 A: S1 20 16.8"]).outlook
    == :worn_out
}

test "a spot that's wearing fast comes before a thinner one that isn't" {
  first =
    forecast_from(["2021-01-01 A: C1 20x8 used 17.1@0 20@8", "2022-01-01 A: C1 20x8 17@0 18@8"])
  expect first.wear?.height == 8 and first.outlook == due("2023-01-01")
}

test "turning doesn't save a worn-out chain, but cutting off the worn end does" {
  worn = "2021-01-01 A: C1 20x8 used 15@0 19@8"
  turned = forecast_from([worn, "2021-01-02 A: C1 20x8 rev"])
  expect turned.outlook == :worn_out and turned.wear?.height == 8
  expect forecast_from([worn, "2021-01-02 A: C1 20x7 rev cut:1/0"]).outlook == :worn_out
  expect forecast_from([worn, "2021-01-02 A: C1 20x7 rev cut:0/1"]).outlook == :unknown
}

test "a spot goes on wearing while nobody measures it, but not while it's ashore" {
  (fitted, measured) = ("2021-01-01 A: S1 20 new", "2022-01-01 A: S1 20 18")
  expect forecast_from([fitted, measured, "2026-01-01 A: S1 20"]).outlook == due("2023-01-01")
  expect forecast_from([
    fitted,
    measured,
    "2022-01-11 A: lifted",
    "2026-01-11 B: S1 20 from:A/S1@2022-01-01",
  ]).outlook == due("2027-01-01")
}

test "time ashore after a part has reached its limit doesn't move that date" {
  expect forecast_from([
    "2021-01-01 A: S1 20 new",
    "2022-01-01 A: S1 20 18",
    "2023-06-01 A: lifted",
    "2026-10-01 B: S1 20 from:A/S1@2022-01-01",
  ]).outlook == due("2023-01-01")
}

test "a part with no measurements, no wear or next to none has no date" {
  expect forecast_from(["2021-01-01 A: S1 20 new"]).outlook == :unknown
  expect forecast_from(["2021-01-01 A: S1 20 new", "2022-01-01 A: S1 20 20"]).outlook == :steady
  expect forecast_from(["0001-01-01 A: S1 9999 new", "9999-01-01 A: S1 9999 9998.9"]).outlook
    == :steady
}

fn expect_plain_outlooks(yard: crew.Yard) {
  for (piece, part) in yard.fitted() {
    for limit in [1, 80, 90, 99] {
      (found, expected) = (of(part, limit, yard.today), plain.verdict(yard, piece, limit))
      expect found.outlook == expected.outlook
      expect found.wear?.height.units == expected.spot.map(spot => spot.height * 100)
    }
  }
}

test "each part's outlook is that of a plain model" (days: List<List<Chore>>, seed: u32) {
  expect_plain_outlooks(crew.yard_after(days, seed))
}

test "so is that of a chain that's often turned" (turns: crew.Turns, seed: u32) {
  expect_plain_outlooks(crew.yard_after(crew.turning_days(turns), seed, skip_chance: 0.3))
}

test "a turn doesn't save a spot that its old rate had already brought to the limit" {
  (fitted, measured) = ("2021-01-01 A: C1 20x8 new", "2022-01-01 A: C1 20x8 18@0 20@8")
  turned = forecast_from([fitted, measured, "{each("2023-01-01", "2023-06-01")} A: C1 20x8 rev"])
  expect turned.outlook == due("2023-01-01") and turned.wear?.height == 8

  // A day sooner, it stops just short of the limit, and the other end wears out first.
  in_time = forecast_from([fitted, measured, "2022-12-31 A: C1 20x8 rev"])
  expect in_time.outlook == due("2024-12-30") and in_time.wear?.height == 0
}

test "the largest chain trades rates over the whole calendar" {
  expect forecast_from(
    [
      "0001-01-01 A: C1 9999x8 new",
      "9000-01-01 A: C1 9999x8 9998@0 9998.9@8",
      "9999-01-01 A: C1 9999x8 rev",
    ],
    limit: 1,
  ).outlook == :steady
}

test "a tie goes to the smaller share of its size, however close the shares are" {
  one = forecast_from(["2021-01-01 A: S1 22.2 used 17"])
  other = forecast_from(["2021-01-01 A: S2 28.6 used 21.9"])
  expect soonest(each([one, other], [other, one]))?.label == "S2"
}

fn to_measure(lines: [Str]) -> List<Text> {
  forecast_from(lines).to_measure.map(height => "{height}")
}

test "a spot's measurements have to be 180 days apart" {
  fitted = each("2022-04-01 A: S1 20 used 19", "2022-04-01 A: S1 20 new")
  expect to_measure([fitted, "2022-09-27 A: S1 20 19"]) == ["0.00"]
  expect to_measure([fitted, "2022-09-28 A: S1 20 19"]).is_empty()
  expect to_measure([fitted, "2022-09-27 A: S1 20 19", "2022-09-28 A: S1 20 19"]).is_empty()
}

test "a spot's latest measurement may be 1,095 days before the deadline" {
  fitted = "2019-01-01 A: S1 20 new"
  expect to_measure([fitted, "2020-11-01 A: S1 20 19.9"]).is_empty()
  expect to_measure([fitted, "2020-10-31 A: S1 20 19.9", "2023-10-01 A: S1 20"]) == ["0.00"]
  expect to_measure([fitted, "2026-10-01 A: S1 20 19.9"]).is_empty()
}

test "only measurements since a part was moved, turned or cut vouch for it" {
  (fitted, measured) = ("2020-10-01 A: C1 20x8 new", "2021-10-01 A: C1 20x8 19.9@4")
  rehung = "2022-01-01 A: C1 " + each("20x8 from:A/C1", "20x8 rev", "20x7 cut:0/1")
  again = "2022-10-01 A: C1 " + if rehung.contains("cut") { "20x7 19.8@4" } else { "20x8 19.8@4" }
  expect to_measure([fitted, measured, rehung]) == ["4.00"]
  expect to_measure([fitted, measured, rehung, again]) == ["4.00"]
  expect to_measure([fitted, measured, "{rehung} 19.9@4", again]).is_empty()
}

test "a part at its limit, or with no rate on what's left of it, has no spots listed" {
  expect to_measure(["2022-10-01 A: C1 20x8 new", "2022-10-02 A: C1 20x8 16@0 19@8"]).is_empty()
  expect to_measure(["2022-10-01 A: C1 20x8 used 19@0 19@8"]).is_empty()

  (fitted, measured) = ("2021-10-01 A: C1 20x8 used 19@8", "2022-10-01 A: C1 20x8 18@0 19@8")
  expect to_measure([fitted, measured]) == ["0.00"]
  expect to_measure([fitted, measured, "2022-10-02 A: C1 20x7 cut:0/1"]).is_empty()
}
