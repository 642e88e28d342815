
3461995031 14031 26 2 4557
