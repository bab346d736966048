time,top,door
2027-01-04T08:00:00Z,4.6,5.0
2027-01-04T08:10:00Z,4.9,5.5
2027-01-04T08:20:00Z,5.3,5.5
2027-01-04T08:30:00Z,5.1,7.5
2027-01-04T08:40:00Z,4.7,6.0
2027-01-04T08:50:00Z,,5.5
2027-01-04T09:00:00Z,4.4,5.0
2027-01-04T09:10:00Z,4.8,
2027-01-04T09:20:00Z,5.2,5.5
2027-01-04T09:30:00Z,5.0,5.0
2027-01-04T09:40:00Z,4.6,4.5
2027-01-04T09:50:00Z,4.3,4.5
