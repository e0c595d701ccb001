start,end,state
2027-01-04T00:00Z,2027-01-04T08:00Z,closed
2027-01-04T08:00Z,2027-01-04T08:30Z,open
2027-01-04T08:30Z,2027-01-04T08:40Z,closed
2027-01-04T08:40Z,2027-01-04T09:10Z,open
2027-01-04T09:10Z,2027-01-04T14:00Z,closed
2027-01-04T14:00Z,2027-01-04T14:40Z,open
2027-01-04T14:40Z,2027-01-05T10:00Z,closed
2027-01-05T10:00Z,2027-01-05T10:20Z,open
2027-01-05T10:20Z,2027-01-06T00:00Z,closed
