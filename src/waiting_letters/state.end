
2155660765 30026 46 2 6451
