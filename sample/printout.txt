Pickup   Kitchen   Kg  Paid  Bonus
rice     shelter  400   180      0
chicken  school   120    90      0
chicken  seniors   80    60      0
lentils  temple   300   120      0
pickles  shelter  250     0     25

Unclaimed load
yogurt

Lost bid       Load    Why
temple-staple  rice    a higher or earlier bid won
temple-yogurt  yogurt  temple has too little room left

Kitchen  Opening  Spent  Bonus  Returned  Closing
temple       400    120      0       170      450
shelter      500    180     25       179      524
school       120     90      0        42       72
seniors      130     60      0        34      104

The fund holds 50 points.
