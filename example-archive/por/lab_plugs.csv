0.11
