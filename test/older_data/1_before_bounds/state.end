
4183431395 8595 24 2 1793
