time,value
2027-01-04 06:00,500.2
2027-01-04 06:15,499.6
2027-01-04 06:30,500.5
2027-01-04 06:45,499.9
2027-01-04 07:00,500.1
2027-01-04 07:15,499.4
2027-01-04 07:30,500.3
2027-01-04 07:45,500.6
2027-01-04 08:00,499.8
2027-01-04 08:15,500.0
2027-01-04 08:30,499.5
2027-01-04 08:45,500.4
2027-01-04 09:00,499.7
2027-01-04 09:15,500.2
2027-01-04 09:30,500.1
2027-01-04 09:45,499.6
2027-01-04 10:00,500.5
2027-01-04 10:15,499.8
2027-01-04 10:30,500.3
2027-01-04 10:45,499.7
2027-01-04 11:00,500.1
2027-01-04 11:15,499.3
2027-01-04 11:30,497.9
2027-01-04 11:45,499.2
2027-01-04 12:00,500.6
2027-01-04 12:15,500.9
2027-01-04 12:30,500.5
2027-01-04 12:45,501.0
2027-01-04 13:00,500.7
2027-01-04 13:15,500.8
2027-01-04 13:30,501.1
2027-01-04 13:45,500.6
2027-01-04 14:00,500.9
2027-01-04 14:15,499.2
2027-01-04 14:30,499.5
2027-01-04 14:45,499.9
2027-01-04 15:00,500.3
2027-01-04 15:15,500.8
2027-01-04 15:30,501.2
