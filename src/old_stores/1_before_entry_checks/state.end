
1988008814 23279 35 2 5492
