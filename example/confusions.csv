first,second
0,O
0,D
0,Q
O,D
O,Q
1,I
2,Z
5,S
6,G
8,B
