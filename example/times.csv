race,sail,start,finish
1,GBR 12,10:00:00,11:00:00
1,GBR 47,10:00:00,11:04:10
1,IRL 8,10:00:00,10:56:40
1,FRA 301,10:00:00,11:09:00
1,GBR 96,10:00:00,11:05:30
2,GBR 12,12:00:00,12:57:00
2,GBR 47,12:00:00,13:00:00
2,IRL 8,12:00:00,12:55:30
2,FRA 301,12:00:00,13:08:20
2,GBR 96,12:00:00,DNF
3,GBR 12,14:00:00,15:06:00
3,GBR 47,14:00:00,RET
3,IRL 8,14:00:00,15:01:00
3,FRA 301,14:00:00,15:15:00
3,GBR 96,14:00:00,15:12:00
4,GBR 12,16:00:00,16:50:00
4,GBR 47,16:00:00,16:54:00
4,IRL 8,16:00:00,16:49:30
4,FRA 301,16:00:00,16:59:00
