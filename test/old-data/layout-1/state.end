
2906662710 6973 13 2 5829
