Pickup   Kitchen   Kg  Paid  Bonus  Crates
rice     shelter  400   180      0      16
chicken  school   120    90      0       6
chicken  seniors   80    60      0       4
lentils  temple   300   120      0       -
yogurt   temple   100    20      0      10
pickles  shelter  250     0     25      10

Left over  Kg  Crates
yogurt     50       5

Lost bid       Load  Why
temple-staple  rice  a higher or earlier bid won

Cut short      Load    Why                              Asked  Won
temple-yogurt  yogurt  temple has too little room left     15   10

Kitchen  Opening  Spent  Bonus  Returned  Closing
temple       400    140      0       178      438
shelter      500    180     25       187      532
school       120     90      0        44       74
seniors      130     60      0        36      106

The fund holds 50 points.
