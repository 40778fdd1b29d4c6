
2185831674 8731 26 2 1868
