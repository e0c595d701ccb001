start,end,state
2027-01-04T00:00Z,2027-01-04T08:20Z,closed
2027-01-04T08:20Z,2027-01-04T08:50Z,open
2027-01-04T08:50Z,2027-01-05T16:00Z,closed
2027-01-05T16:00Z,2027-01-05T17:00Z,open
2027-01-05T17:00Z,2027-01-06T00:00Z,closed
