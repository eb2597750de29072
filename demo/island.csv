register,flock,event,document,from,to,at,animals,some_stayed
farm,ARD,first_kept,,,Ardmore,,,
farm,BAL,first_kept,,,Balnahard,,,
farm,CUL,first_kept,,,Culaig,,,
farm,DUN,first_kept,,,Dunan,,,
farm,EAS,first_kept,,,Balnahard,,,
farm,FAR,first_kept,,,Farr,,,
farm,ARD,departure,M1,Ardmore,Mart,2026-10-03T08:00:00Z,40,false
farm,ARD,arrival,M1,Ardmore,Mart,2026-10-03T09:00:00Z,40,false
market,ARD,arrival,M1,Ardmore,Mart,2026-10-03T09:00:00Z,38,false
market,ARD,departure,M2,Mart,Ardmore,2026-10-03T15:00:00Z,38,false
farm,ARD,arrival,M2,Mart,Ardmore,2026-10-03T16:00:00Z,38,false
farm,BAL,departure,M3,Balnahard,Mart,2026-10-03T10:00:00Z,25,false
market,BAL,arrival,M3,Balnahard,Mart,2026-10-03T11:00:00Z,25,false
market,BAL,departure,M4,Mart,Common,2026-10-03T14:00:00Z,25,false
farm,BAL,arrival,M4,Mart,Common,2026-10-03T15:00:00Z,25,false
farm,BAL,departure,M5,Common,Kiloran,2026-10-05T08:00:00Z,25,false
farm,BAL,arrival,M5,Common,Kiloran,2026-10-05T09:00:00Z,25,false
farm,CUL,departure,M6,Culaig,Mart,2026-10-03T07:00:00Z,12,false
market,CUL,departure,M7,Mart,Farr,2026-10-03T12:00:00Z,12,false
farm,CUL,arrival,M7,Mart,Farr,2026-10-03T13:00:00Z,12,false
farm,DUN,departure,M8,Dunan,Common,2026-10-12T09:00:00Z,60,false
farm,DUN,arrival,M8,Dunan,Common,2026-10-12T10:00:00Z,60,false
