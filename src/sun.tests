import json { Json }

data File is Json { sun: Table }

fn read(table: Str) -> Table { json.decode_strict<File>("\{\"sun\": {table}}").sun }

// It's out of order on purpose. The azimuths only tell the rows apart.
const seasons = `
  {
    "09-21": {"12:00": {"azimuth": 4, "elevation": 30}},
    "03-21": {
      "18:00": {"azimuth": 3, "elevation": 0},
      "06:30": {"azimuth": 1, "elevation": 5},
      "12:00": {"azimuth": 2, "elevation": 40}
    }
  }
  `

fn row_at(moment: Str) -> F64 {
  direction_at(read(seasons), time.parse(moment) else panic("not a time")).azimuth
}

test "a row holds from its own minute until the next row's" {
  expect row_at("2027-03-21T06:30:00Z") == 1.0
  expect row_at("2027-03-21T11:59:59Z") == 1.0
  expect row_at("2027-03-21T12:00:00Z") == 2.0
  expect row_at("2027-03-21T14:00:00+02:00") == 2.0
  expect row_at("2027-09-20T23:59:59Z") == 3.0
  expect row_at("2027-09-21T00:00:00Z") == 4.0
}

test "the last time holds past midnight, and the last date past New Year" {
  expect row_at("2027-06-01T06:29:59Z") == 3.0
  expect row_at("2028-02-29T09:00:00Z") == 4.0
  expect row_at("9999-03-20T23:59:59Z") == 4.0
}

test "a table is refused if it's empty or a row makes no sense" {
  good = `{"02-29": {"09:30": {"azimuth": 120, "elevation": 20}}}`
  expect read(good).size == 1
  for (right, wrong) in [
    ("02-29", "02-30"),
    ("02-29", "2-9"),
    ("09:30", "9:30"),
    ("09:30", "24:00"),
    ("120", "361"),
    (": 20", ": 91"),
  ] {
    expect read(good.replace(right, wrong)) fails json.Error { .. }
  }

  expect read(each("\{}", `{"02-29": {}}`)) fails json.Error { .. }
}
