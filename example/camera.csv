name,x,y,width,height,status,dead_since
NE,1.05,1.05,2,2,live,
NW,-1.05,1.05,2,2,live,
SE,1.05,-1.05,2,2,live,
SW,-1.05,-1.05,2,2,dead,2026-01-15
