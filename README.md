# Guess the Rise

A line-by-line game over TCP. It lists the last rises of an invented satellite, and you predict the next one.
