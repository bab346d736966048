time,door
2027-01-04T09:00:00Z,5.0
2027-01-04T09:10:00Z,5.0
