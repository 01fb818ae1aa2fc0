row,x,y,spacing,spots
1,0,0,3,24
2,5,0,3,24
3,10,0,3,24
4,15,0,3,24
5,20,0,3,24
6,25,0,3,24
7,30,0,3,20
8,35,0,3,20
