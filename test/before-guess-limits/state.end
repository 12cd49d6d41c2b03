
2407374628 2882 7 2 2310
