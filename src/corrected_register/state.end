
3677944789 25160 13 2 5353
