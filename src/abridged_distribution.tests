import ./distribution { sample }

fn sample_up_to(reach: Size) -> AbridgedDistribution {
  AbridgedDistribution.zero(reach).plus(sample())
}

test "the expected minutes beyond a mark count the outcomes that are out of reach" {
  expect sample_up_to(each(8, 15, 30)).mean_above(8).exact_text() == "8/3"
  expect sample_up_to(30).mean_above(30).is_zero()
}
