
1626773502 7671 17 2 3952
