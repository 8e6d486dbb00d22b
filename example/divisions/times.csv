race,sail,elapsed
1,GBR 12,1:30:00
1,IRL 8,1:25:00
1,1402,0:40:00
1,977,0:45:00
1,215,0:48:00
2,1402,0:38:00
2,977,0:46:00
2,215,DNF
3,GBR 12,1:35:00
3,1402,0:39:00
3,977,0:47:00
3,215,0:46:30
