row,spots,variety
1,1-24,Bramley
2,1-10,Bramley
