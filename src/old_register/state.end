
1364823482 21064 9 2 5089
