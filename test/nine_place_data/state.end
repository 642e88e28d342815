
2004152609 9958 18 2 4222
