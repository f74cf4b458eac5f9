
936653947 8202 10 2 4424
