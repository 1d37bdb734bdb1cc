
2646217255 8581 18 2 6222
