depth,density
10,2.43
20,2.55
