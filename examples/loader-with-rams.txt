title Front loader

link mast: A B K
link boom: A C D E L
link level rod: B F
link bell crank: C F G
link idler: D H
link bucket link: H J
link bucket: E J lip

ram lift: K L
ram tilt: G H

fixed mast
