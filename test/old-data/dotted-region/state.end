
4198702204 6213 12 2 5830
