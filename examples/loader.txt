title Front loader, without its rams

link mast: A B
link boom: A C D E
link level rod: B F
link bell crank: C F G
link tilt rod: G H
link idler: D H
link bucket link: H J
link bucket: E J lip

fixed mast
