rank,kind,building,x,y,decision
1,conflict,first/mill,0,20,keep
1,conflict,second/5,5,24,drop
2,split,first/terrace,30,0,second
2,split,second/2,30,0,
2,split,second/3,38,0,
2,split,second/4,46,0,
