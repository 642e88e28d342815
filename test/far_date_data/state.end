
3522375819 12431 22 2 4557
