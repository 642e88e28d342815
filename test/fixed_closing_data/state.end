
4265443385 8985 13 2 4502
