import ./logs { refusal, top_readings }

test "logs may overlap, be out of order and use other offsets" {
  first = "time,top\n2027-01-04T08:02:00Z,6\n2027-01-04T08:01:00Z,5\n"
  second = "time,top\n2027-01-04T09:01:00+01:00,5.0\n2027-01-04T09:00:00+01:00,-4\n"
  expect top_readings([first, second]) == [(0, -4), (60, 5), (120, 6)]
}

test "two different readings at one time are refused" {
  expect refusal([
    "time,top\n2027-01-04T08:01:00Z,5\n", "time,top\n2027-01-04T09:01:00+01:00,9.5\n",
  ]) == `the probe "top" reads both 5 and 9.5 at 2027-01-04T08:01:00Z`
}

test "a probe needs a column in some log" {
  expect refusal(["time,door\n"]) == `no log has a column for the probe "top"`
}
