time,ticket,event,team,priority
2024-03-01T09:00:00Z,101,open,Desk,P2
2024-03-01T09:10:00Z,102,open,Desk,P3
2024-03-01T09:30:00Z,101,assign,Network,
2024-03-01T10:00:00Z,102,wait,,
2024-03-01T15:00:00Z,101,assign,Servers,
2024-03-01T16:00:00Z,103,open,Desk,P1
2024-03-01T16:20:00Z,103,assign,Network,
2024-03-04T10:00:00Z,101,assign,Network,
2024-03-04T11:00:00Z,103,close,,
2024-03-04T12:00:00Z,101,wait,,
2024-03-05T09:00:00Z,101,resume,,
2024-03-05T09:45:00Z,101,close,,
2024-03-05T14:00:00Z,102,resume,,
2024-03-05T14:10:00Z,102,assign,Network,
2024-03-05T15:00:00Z,102,close,,
