WhQHËxç¢igq†èR&"‘P-ˆtÐüÄ¬®ŽŒH¼|†