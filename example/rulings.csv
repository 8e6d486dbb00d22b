race,sail,ruling,points,note
3,IRL 8,DNE,,rammed Puffin on purpose
3,GBR 47,RDG,,lost her mast in that collision
2,FRA 301,SCP,1,did not sign off
