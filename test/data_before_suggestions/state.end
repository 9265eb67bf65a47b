
1865372273 6849 15 2 4108
