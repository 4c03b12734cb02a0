# ABCDEFGHIJKLMNOPQRSTUVWXYZabcdefghijklmnopqrstuvwxyz0123456789 ,
oooooxooxxxxxxoxoxxxxooxoxxooooxooooxxoxxoxxoxooxxoooooxxooxxooxoxooxoxoxooxooxxooxoxxxooxxooxoxooxo
oooooxoxooxxxoxxoooxxoxooxoxoooxooooxoxoxoxxoxoooxoooooxxxxxxxooxxooxoxxxxoxxooxxoooxoxxoxxxxoxxoooo
oooooxxoxxxoxxxxxxxxxoooxxxooxxxxxxoooooooxxooxxxxoooooxxxooxxxooxxxxxxoxxoxoxxxoxxoxxoooxoxxoooxxxo
oooooxooxxxxxxoxooxxxooxoxxoxoxxoxooxoxoxoxxooxxoxoooooxxxoxxoxxxxxxoxxooooxooxoxxooxoxoxxxooxooxxoo
oooooxxoooxxxooxoooxxooxoxxxxxxxxooxoxoxoxxoooxoxxoooooxoxooxxxxoxxxooxoxxxxoxooxoooooooxxxxoxxoxoxo
oooooxoooxxoxxoxxoxoxxxxoxxxooxoxxxoxooxxxooooxooxoooooxxoxxxxxooxxxxxxoxxoxxxxxxoxooxoxoxxxoxxoxooo
oooooxoxoxxoxxxxoxooxxxxoxxxoxoooooooxoxoxoooooxxxoooooxoxxxxxxoxxxoxoxxxooxoxxoxxoxxxoooxoxxxoooxxo
oooooxxxxxxxoxoxxxoxxooooxxooooxooxxxoooxxxxxooxoxoooooxoooxxoxooxoxxoxxoxoxxoooxxoxxoxxxoxoxoxooxoo
oooooxxxxoxooxoxxxooxoxxxxoooxxxxxooxxxooxxoooooxxoooooxooxxxooxoxxooxxoxoxxoooxxoxxooxxoooxooxoooxo
oooooxoxooxooxoxxoxxxxooxxxxooxxooxooooxooxooooooxoooooxoxoxxoxoxxoxxoxooxxxoooxxxxxooxxxxoxxooooooo
