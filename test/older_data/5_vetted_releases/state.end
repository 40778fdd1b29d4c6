
933682461 20621 53 2 2235
