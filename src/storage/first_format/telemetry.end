
602868140 214 3 1 15
