
4054202924 3588 11 2 2310
