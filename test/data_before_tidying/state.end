
2753789260 8413 7 3 7465
