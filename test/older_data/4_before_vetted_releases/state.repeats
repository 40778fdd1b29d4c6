jþ|;EeBˆ$Ð­	Ã{ûÙéŒê-¢S¥ß]Nñ´Mú`)‹