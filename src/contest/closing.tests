test "a contest closes at the first closing time after it opens, counting from midnight" {
  expect next_closing_time(at("2027-03-01T10:00:00Z"), 1_440) == at("2027-03-02T00:00:00Z")
  expect next_closing_time(at("2027-03-01T23:59:59.999Z"), 1_440) == at("2027-03-02T00:00:00Z")
  expect next_closing_time(at("2027-03-02T00:00:00Z"), 1_440) == at("2027-03-03T00:00:00Z")
  expect next_closing_time(at("2027-03-02T05:10:00Z"), 60) == at("2027-03-02T06:00:00Z")
  expect next_closing_time(at("2027-03-02T05:10:00Z"), 96) == at("2027-03-02T06:24:00Z")
  expect next_closing_time(at("1969-12-31T23:58:30Z"), 1) == at("1969-12-31T23:59:00Z")
}
