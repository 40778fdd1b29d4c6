
439524888 20535 53 2 2178
