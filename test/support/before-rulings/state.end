
2076444355 10992 26 2 4844
