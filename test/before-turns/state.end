
3398615823 1423 7 2 1204
