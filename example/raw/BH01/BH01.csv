depth,density
10,2.61
20,2.68
