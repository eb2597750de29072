register,flock,event,document,from,to,at,animals,some_stayed
farm,ARD,first_kept,,,Ardmore,,,
farm,BAL,first_kept,,,Balnahard,,,
farm,BAL,departure,M1,Balnahard,Works,2026-09-10T08:00:00Z,25,true
farm,BAL,arrival,M1,Balnahard,Works,2026-09-10T09:00:00Z,25,true
farm,ARD,departure,M2,Ardmore,Works,2026-10-02T08:00:00Z,12,true
farm,ARD,arrival,M2,Ardmore,Works,2026-10-02T09:00:00Z,12,true
