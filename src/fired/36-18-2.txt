# Z
oooxooxoxxoxxooooxoooxxxxxxxxxoooooo
