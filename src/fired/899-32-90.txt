# Made by Ann. 2027!
oooxxxxooxoxxoxxoooxoxxxooxxxoooooxoxxooxxxxxoxxooxxxxooxxxoxxoooxoxxxoxoxxoxxooxxoxoooxxxoxooooxoox
ooxooxxoxxoxxoxoooxxxooxoooxoxxoxxxxxxxxxxooxxxxxxxxooooooxooxxoxxxxxxxxoxxooxxxoxoxxxoooxoxxoxxxoxo
oxxxoxooooxoxoxxooooxoxxoxxxoxoxxooxxxxoxxoxoxoxoooxoxxxxxxxxoxxoxxxxooxooxoxoooooxoxxoxxxoxxxxooxxo
xxxxxxooxxoooxoxxooxxxxxxxoxxoooooxoxooxooooxxxxxxxoxxooxooooxxxxooxoooxoooxooxooxooxoxxoxoooxxxoxxo
ooooooxoxxooxoxxxxxoxxooxoooxoxxxxoooxxoxoxxxoxxxxooxxooxooxoxxxooooxxoxooxoxxooxoxoooxooxxoxxoxooox
xxxxxxxxxxoxooxoxooxoxoxxoooooxxoxxxxoxxooxxoooxxxoxxoxoxxoooxxoxoxxxxxxxxooxxxooxoxoxoxooooxxoxxxxx
xxooxoxxoxxxooooxooxoooxxoxooxoxxooxxxoxxoxxoxoxooooooxooxxoxooxxxxxxxoxoxxoxooxxxoooxoxxxoxxoxoxxox
xoxxxoxxooxxooooxooxooxxxxxoxoooxxooxxoooxoxoooxooxooxxoxxoxoooxoooooxooxoooooxoxxxoxoxxxoxxooxooxoo
ooooxxoooxoxxoxxxxxxoxxoxxooxooxoooxooooxxoxooxxoxxxxxxxoxxxoxxooooxoooxxxxxxxooxxoxxxooxxoxxoooooo
