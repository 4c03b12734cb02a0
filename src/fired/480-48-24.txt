# ABCDEFGHIJKLMNOPQRSTUVWXYZ .,'&-
ooooxxooxxxxxxxoxoooxxxxxoooooxxxxxxoooxxxooxooxooooxxooxxxoxxxoxoooxxxoxxooxxxxxoxxooooxoxoxooooooo
xoooxoxoxoxoxoxxxooxxooxoooxxoxxoxxxxxxxoxxxooooxoooxoxxxxoxxxooxxoxxxxoxxxoxxoxxoxooxoooxxoooooxoxx
xxooxxxxxooxxoxxxooooooxxooxxoxoxxoxoxoxooooxxxxxoxoxoooxoxoxooxxxooxoxooxxxoooxoxxooxooooooxooxxxoo
xxoxxxooxoxoxxxooxxoxxxxxxooxxooooxxooooxxxxxxooxxooxxxoxxxoxooxxoxxoxooxxxoooxxooxoooooxoxxxooxxooo
xoooxoooxoxooxoxoxxxxoooxxoooooxooooxxxoxxxoxoxxxoxxxxooxoooxxxxxooxoooooooooooo
