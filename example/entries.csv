sail,name,handicap
GBR 12,Tern,1.000
GBR 47,Puffin,0.950
IRL 8,Shearwater,1.050
FRA 301,Mistral,0.900
GBR 96,Dunlin,0.980
