card,name,age,start,branch,minutes,activity
2100417,Ada,34,2027-01-04T09:02,Central,25,web
2100982,Ben,29,2027-01-04T09:11,Central,18,printing
2100355,Cleo,31,2027-01-04T09:24,Central,22,web
2100120,Dev,71,2027-01-04T10:05,Elm Park,12,web
2100120,Dev,71,2027-01-04T10:20,Elm Park,4,printing
2100120,Dev,71,2027-01-04T10:25,Elm Park,,web
2100764,Eve,68,2027-01-04T10:40,Hillcrest,8,catalog
2100209,Finn,80,2027-01-04T10:55,Elm Park,27,web
2100648,Gus,14,2027-01-04T15:45,Harbor,95,games
