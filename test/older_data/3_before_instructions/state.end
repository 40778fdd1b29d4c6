
2647542228 4286 13 2 1936
