import ./helpers { refusal }

const filter = `{"name": "g", "depth": 24.5, "nights": 2, "max_seeing": 1.5}`

const sample = `{"name": "Test", "nside": 64, "longitude": -70.8, "filters": [`
  + filter
  + `],`
  + `"seasons": [{"name": "A", "starts": "1970-01-11"}, {"name": "B", "starts": "1970-01-21"}],`
  + `"regions": [{"name": "Strip", "shapes": [`
  + `{"type": "box", "ra_from": 350, "ra_to": 10, "dec_from": -5, "dec_to": 5}]}]}`

expect parse(sample).filters == [Filter { name: "g", depth: 24.5, nights: 2, max_seeing: 1.5 }]

test "a season lasts from its first night until the next one starts" {
  plan = parse(sample)
  expect plan.season_of(9) is none
  expect plan.season_of(each(10, 19)) == 0
  expect plan.season_of(each(20, 2_000_000)) == 1
}

test "a bad plan is refused, with the reason" {
  for (good, bad, message) in [
    ("64", "100", `"nside": must be a power of two`),
    ("64", "0", `"nside": must be 1 to 536870912`),
    ("24.5", "99", `"filters[0].depth": must be a magnitude from 5 to 35`),
    (`"nights": 2`, `"nights": 0`, `"filters[0].nights": must be at least 1`),
    (
      "max_seeing",
      "max_seing",
      `"filters[0]": line 1: max_seing isn't allowed here. Did you mean max_seeing?`,
    ),
    (
      "350",
      "10",
      `"regions[0].shapes[0]": has no width (write 0 and 360 to go all the way around)`,
    ),
    (
      `"ra_from": 350, "ra_to": 10`,
      `"ra_from": 360, "ra_to": 0`,
      `"regions[0].shapes[0]": has no width (write 0 and 360 to go all the way around)`,
    ),
    ("-5", "5", `"regions[0].shapes[0]": must have dec_from below dec_to`),
    (filter, "", "the plan has no filters"),
    (`"B"`, `"A"`, "two seasons are named A"),
    ("Strip", "", "one of the regions has no name"),
    ("01-21", "01-11", "season B must start after the one before it"),
  ] {
    expect refusal(() => parse(sample.replace(good, bad))) == message
  }
}

fn with_limit(value: Str) -> Text { sample.replace("1.5", `1.5, "max_per_night": ` + value) }

expect parse(with_limit("1")).filters[0].max_per_night == 1
expect parse(with_limit("null")) == parse(sample)

test "a bad max_per_night is refused as a bad nights is" {
  bad = each("0", "-1", "1.5", `"2"`, "true", "[2]", "9223372036854775808")
  message = refusal(() => parse(with_limit(bad)))
  expect message.contains("max_per_night")
  expect message.replace("max_per_night", "nights")
    == refusal(() => parse(sample.replace(`"nights": 2`, `"nights": ` + bad)))
}
