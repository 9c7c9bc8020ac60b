import ./survey { Census, census_of }

// The first morning took 10 minutes. One driver is later for the change, and none is earlier.
fn caption_on(day: Size, minutes: F64, without: F64, stranded: (Size, Size) = (0, 0)) -> Caption? {
  var survey = Survey()
  for earlier in 1..day {
    survey.add(census_of(earlier, [0], F64(9 + earlier), []), none)
  }

  survey.add(
    Census { ..census_of(day, [15], minutes, []), stranded: stranded.0 },
    Census { ..census_of(day, [0], without, []), stranded: stranded.1 },
  )
  Caption.of(survey)
}

test "a caption tells what the change did from what has happened since day 1, even long after" {
  expect caption_on(each(2, 60), 14, 17.5) == Caption {
    trend: :shorter,
    effect: "−3.5 min, compared with no change",
    details: [
      "14.0 min against 17.5 without the latest change",
      "1 person is later for it, 0 earlier",
      "+4.0 min since day 1",
    ],
  }

  expect caption_on(2, 10, 10.1)?.effect == "No change from what would have happened anyway"
  expect caption_on(2, 10, 10.1)?.details.last() == "About the same as day 1"
}

test "a caption says who would have been out at noon without the change" {
  noon = "Without it, 1,200 people would still have been out at noon"
  expect caption_on(2, 14, 90, stranded: (each(0, 7), 1200))?.details.get(2) == noon
  expect caption_on(2, 90, 14, stranded: (1200, 0))?.details.size == 3
}
