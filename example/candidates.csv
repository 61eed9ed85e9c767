id,ra,dec,rotation,filter,depth,seeing
pole-g,0,-90,0,g,24.0,1.2
pole-g-poor,0,-90,180,g,23.6,1.8
pole-r,0,-90,0,r,23.9,1.2
pole-r-turned,0,-90,180,r,23.9,1.2
equator-g,0.6,0.6,180,g,24.0,0.9
equator-r,0.6,0.6,180,r,23.7,0.9
deep-g,52,-29,0,g,24.1,0.8
