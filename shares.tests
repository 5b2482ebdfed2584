expect bounds(10, 4) == [0, 3, 6, 8, 10]
expect bounds(2, 4) == [0, 1, 2, 2, 2]
expect bounds(0, 1) == [0, 0]
