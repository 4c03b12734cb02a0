# y
oooxxxxxxxoxxoxxxxoooxooxooxooooxxoo
