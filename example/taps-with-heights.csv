tap,face,floor,x,y,z,facing,area,sensor,changes,bottom,top
W1,west,1,-0.1,0,0.1,180,0.04,1,,0,0.2
W2,west,2,-0.1,0,0.3,180,0.04,2,2:3,0.2,0.4
S1,south,1,0.05,-0.1,0.1,270,0.02,3,2:2,0,0.2
S2,south,2,0.05,-0.1,0.3,270,0.02,4,,0.2,0.4
