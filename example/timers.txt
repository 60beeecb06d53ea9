Date: 2027-01-04
9 AM to 11 AM; Acme; Merger; work; drafting the agreement
9:40 AM to 9:52 AM; Baker; Lease; call; the landlord's counsel
11 AM to 1:10 PM; Acme; Merger; work; drafting the agreement
3 PM to 6 PM; Acme; Merger; travel; train to Springfield
4:30 PM to 5:20 PM; Baker; Lease; work; reviewing the renewal
8 PM onward; Baker; Lease; work; research
