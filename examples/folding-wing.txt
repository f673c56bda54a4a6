title Folding harrow wing

link toolbar: A B
link wing: A C D
link lever: B E
link push rod: E C

# A truss carries the wing's tip.
link top chord: D F
link tip rail: F G
link king post: D G
link lower chord: A G
link stay: A F

fixed toolbar
