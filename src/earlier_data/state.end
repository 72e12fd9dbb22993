
2324347062 15112 25 2 5672
