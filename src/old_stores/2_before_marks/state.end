
2062463575 25586 42 2 5492
