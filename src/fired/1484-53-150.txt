# !"#$%&'()*+,-./0123456789:;<=>?@ABCDEFGHIJKLMNOPQRSTUVWXYZ[\]^_ A
oooooxoxxoxxooxxxoooxoxooxxoooxoxxoxxoxxxxooooooxxoxxoooooxxoxoxxxxxxxoxxxxxxoxoxooxooooxxxoxoxxoxxo
oxxoxooooooxoooxxxxxxxxxxoxooxxxxxxoxooooxxoooxxoxoxooxxooxoooooxxxxoxooooxooxxxxoxoxxoxxxoooooooxxo
xxxxxxoxxooooooooxoxxoxoxxoxoxooxxoooxxooxxxxxxxxoooooooooxoxoxxxoooooxoxooxoooxxxooxxxxooxxoxxxooxo
oxooxxoxoxxxxxoxxooooooxooooxoooxxxxxxxooooxoooxxoxxxxoxoxoxoxoxoxxoxoxoooooxoxxoxxoxxxxoxoxxoxoxxox
xxooxxxoxxoxoxxoxoxxoxoooooooxooooxxxxxxoooxxoooxxoooxxxoooxoxxoooooxooxxooxxoooooxooooxxoxxxoxxxxxo
xoxoxoxxxoooxxxooooxooxxxxooxooooooxoxxoxxooxxxoxoxoxxoxooxoxoooooxoxxoxxxxoooxoooxoooooxoxxoxooxxxo
xooxxoxoxxooxxooxoxooxoooxooxxoxoooooooooxooxxxxoooxxooxxoooxxxooxxxxxoxxooooxxoxoxooxxxxoooooxoxxox
oxoxxxxoxxxxoxxxoxoxoxxoooxxoooxxoxxxoxxxooooooxoooxxxooxxooooxooooxxooxxxxoxoooxxxooxxooooxxoxooooo
xxxoxxooxoxoooxxxxooxxoxoxoooxoxoooxxoxxooxoxxoooooooxxooxxoxoxxxxooxxoooxxxxxxxoxoxoxxxoooxoxoxoxox
xoooooxxoooxxxoxxoxxoxoxoxxoxxxxooxxooxoxoxxxxoxxoxoxooooooxxoooxxxoxxooxxxooooxxoxoxooooxoxxoxxxxoo
xxoxooxoooooxooxoxxxooxxoxoxxoxxxxxoxxoxoxoxxxoxoooxooooxooooooooxoxooxxoxxxxxxxxxoxxxxoxxxxoooxxxxo
xxoxooooooxxxoooooxooxxxxooxxxxoxxxxxxxxxxoxooxoooxxxooxxxoxxooxxooooooxxxooxxxxxxxooxxoxxoxooxxxxoo
xoxxxoxxxooxxoooxoxoooooxxxoxxxoooxxxoxxxxooxoxxxxooooooooxoxxxooxoooxoooooooxooxxxooooxxoxoxxxooxxo
xoxxoooooooooxooxoxxoooxxoooooxooxoxxoooxxoxxxxooxxoxxxxxxxxoxoooxoxooxoxoooxooooooxxoxoxooxxxxoooxx
xooxxoxxxxooxxxxxoxxoooxoxooooxoooooxoxxoxxoooxoxooxxxxoxxoooxoooxoxoxoooxxooooooooo
