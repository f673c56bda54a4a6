# The steady bar locks what was meant to be a folding four-bar.
title Row marker that can't fold

link frame: A B
link inner arm: A C
link elbow plate: C D E
link guide bar: B D
link steady bar: B E

fixed frame
