
1791511522 7308 20 2 1869
