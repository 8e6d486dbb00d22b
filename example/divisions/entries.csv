sail,name,handicap,division
GBR 12,Tern,0.95,Cruisers
IRL 8,Shearwater,1.05,Cruisers
1402,Zip,1.06,Fast
977,Flash,0.91,Fast
215,Dart,0.91,Fast
48,Pip,0.73,Juniors
