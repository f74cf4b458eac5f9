
3852731324 12859 8 3 8877
