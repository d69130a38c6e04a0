time,value
2027-01-05 06:00,500.0
2027-01-05 06:10,500.2
2027-01-05 06:20,499.8
2027-01-05 06:30,500.2
2027-01-05 06:40,500.5
2027-01-05 06:50,500.2
2027-01-05 07:00,500.8
2027-01-05 07:10,499.6
2027-01-05 07:20,500.0
2027-01-05 07:30,499.6
2027-01-05 07:40,499.6
2027-01-05 07:50,499.9
2027-01-05 08:00,500.1
2027-01-05 08:10,499.7
2027-01-05 08:20,500.3
2027-01-05 08:30,501.1
2027-01-05 08:40,500.4
2027-01-05 08:50,499.2
2027-01-05 09:00,500.1
2027-01-05 09:10,499.7
2027-01-05 09:20,499.7
2027-01-05 09:30,500.7
2027-01-05 09:40,749.8
2027-01-05 09:50,748.4
2027-01-05 10:00,750.2
2027-01-05 10:10,749.8
2027-01-05 10:20,749.1
2027-01-05 10:30,749.3
2027-01-05 10:40,749.5
2027-01-05 10:50,750.0
2027-01-05 11:00,749.7
2027-01-05 11:10,750.1
2027-01-05 11:20,751.5
2027-01-05 11:30,749.4
2027-01-05 11:40,749.4
2027-01-05 11:50,749.8
2027-01-05 12:00,750.9
2027-01-05 12:10,749.4
2027-01-05 12:20,751.1
2027-01-05 12:30,749.0
2027-01-05 12:40,749.2
2027-01-05 12:50,750.0
2027-01-05 13:00,749.3
2027-01-05 13:10,749.5
2027-01-05 13:20,747.1
2027-01-05 13:30,749.6
2027-01-05 13:40,500.1
2027-01-05 13:50,499.9
2027-01-05 14:00,500.7
2027-01-05 14:10,500.2
2027-01-05 14:20,499.9
2027-01-05 14:30,500.6
2027-01-05 14:40,500.5
2027-01-05 14:50,501.5
2027-01-05 15:00,500.4
2027-01-05 15:10,500.0
