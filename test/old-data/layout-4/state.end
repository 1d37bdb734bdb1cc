
1758080014 68709 21 2 7322
