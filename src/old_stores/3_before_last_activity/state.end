
1506851096 16687 27 2 5781
