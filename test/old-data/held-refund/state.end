
2967844749 6369 12 2 5829
