# abcdefghijklmnopqrstuvwxyz .,'&-
oooooxxxxoxxxxoxooooxoxxxxxxxoxooooxxxoxxxoooxxxoxooxooxoxxooooooxooxoxooxxxxooxxxoooxxxxxxooxooxxxo
xoxooxxooxxooooxxxoxoooooxoxxxxoxooxoxxoxoxxxxoxxoxxxoxxoxooooooxxxxxxxooxxoxxoooooooxoxooxooxxxxoxo
xoxoxxoooxxoxooooxxxoxoooxxoxxxoooxxxoxxoooooxxoxxxxoxoxooxoxxxxoxooxoxxoxxoxxooxxxxoxxxxooxxxooxoxo
oooooxoxxoxxoooxxooxxoxxoxooooxxooxxxoxooxooxoxxoooooxxooooxoooooxoooxxooxoxxxoxxxxooxooxxxoxoooxxoo
ooooxoxxxooooxoxoooo
