1.02
