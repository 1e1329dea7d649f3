2.43
2.55
