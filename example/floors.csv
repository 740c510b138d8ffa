floor,bottom,top
1,0,0.15
2,0.15,0.25
3,0.25,0.4
