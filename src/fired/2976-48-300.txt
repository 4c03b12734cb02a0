# !"#$%&'()*+,-./0123456789:;<=>?@ABCDEFGHIJKLMNOPQRSTUVWXYZ[\]^_`abcdefghijklmnopqrstuvwxyz{|}~ a
ooooxxxxxoxoxxxxxxooxooxxooxoooxooooooxxoxxxxxoxooooxoxxxoooxxooxxxxxooxxoxoxoxooxooxoxxxoxxxxoooooo
xxxxxoooxoooxoooxoxxxxoxoooxoxxxxoxxoxxxxoxxooooxxoxxoooxxxoxooxxxoxxooxoxoooxxxxoxxxxxxxoxoooooxoox
xoxoxxxxxooxxoxxxxooxxoooooooxxoxxxxxooxooooxoxoxxxoxoxxxxxxxoxoxooooxoxoooxxoooxxxxxoooooooxoooxxxx
xxxoxoooxxoxxoxooxoxoooooxoxxoxxoxxxooooxoxoxoxoxxoxxxxoxxooxooxooxooooooxoxooxxoxxoooooxxoxxoxxxxxo
xxxxxoxxxxxooxxxooxxxxoxxxxxoxoxooooxxxxxoooxxxoxxooxxoxxoxxoxxooooooooxooxxoxooooooxooxxooxxoxoxxox
xxoxxxooooooxoxoxxooooxxooxxooooxoxxxoooxxxoxxxoxoxoxoxoooxoxxoxoxooooxxooxoooooxoxoxoooxoooxxxxxoxx
xoxoxxxxoxxxoxooooxxoooxooooxoooxxxxxoxxxxxoxoxxxxoooxxoxxxxoxxxoxxxooooooooxxxoxxooxoxxxxoxxxxxxoxo
xooxxoxxxxxooxxoxxxxooooxxooxooxxxooxxooxoxxxxoxooxxxooxxoooooxoxxxoooooxxxoxoxoxxxxxoxxxxoxxooooxxo
xooxoxooxoxoxxoxooooxxoxxxxxxooxxxoxxxxxxoxxooxxxxooooxxoxxoxxooooooxxoxxoooxoxxxxxoxxooxxxxxoooxxox
xoxooxxoxoxxooooxxooxoooxoxoxooxxxooxxxxooxoooxoxooxooxoxoxoooooxxooxxooxoxxxxoxxoxoxoooxxooooxxoxxo
oxxoxooxooooxxoxxoxxxxxoxxxxxoooxoxooxoxxoxoxxooxoxoxoooooooxoooxooxxxxoxxxxxoxxxxxxoxxoxoooxoxoooxo
oxxxooooxxxoxooxxoxxxoxoxooxxxxoxoxxoooxxxxxxoxooxxoooooxooxxxxoxoxoxooxxoxoxoxoxxxxxooooxoxxoxooxox
ooooxxxxxooxxoooxoxoxooxxoxxoxooxxxoxxxxooxooxooooooxxooxxxoxxxoxxoxxoxoxxxooxxxxoxooxxoxoxoooxxoooo
xxooxooxxxooxxoxxoxxxxooxxxxxxxxoxxxxoxoooxoooooxoxxxxoxxxoxxxxxxxooxoxxoxxxooxoxxooxxxooooxooooxxox
xoxoxxxoxxoxxoooxoxoxxoxooxoxoooxoxoooooooooxoooxoooxxxxxooxxxooxxoooxxooxoooxxoxxoxxxxxooooxoooxooo
xxxxxxxoxxooxooooxxxoxoxooxxxxoxxxxoooooxoxoxxxxxoxoxxooxxxxxoxoxxxooxooxxxooxoxxxoxooooxxxoxooxxoxo
xoxxxoxxxooxooxxoxxooxxxoooxxxooooooxxoxxxoxxxxxxoxoxxxxxoxoxoooooooxoooxooxxoxxooooxxxoxoooxxxoxxox
xoxxxxoxoxxoooxxooxooxoxxoxoooooxoxxxoooxxoxxxooxoooxxxxxoxxxooooxxooooxxooxooooxxooxoxoxxxoxxoxxoxx
xoxxxxxxoxooxxxooooxxoooooooxooxxxxoxoooxxxxxoxxxoxxoxoxxxxxxxxooooxoxxxooooxxxoxoxxxoxoxoxoxoooxxxo
xxoxxoxxoooxxxoxoxxoooooxoxxxxxxxooxxxoxxxxoxxooooxxxxxoooxooxoxoxoxooooxxxoxxxxxxoxxoxoxxxoxooooxoo
oxoxxoooxxoxoxooooooxoxoxoxoxoxoxxooxoooxoxooxxoxooxxoxxoxoxooxxooooxoooxooxxoooxxxoxooxxxxxxxoxoxox
xoxxxooxooxoooooxxoxxooxxooxxxxoxoooxooxxxooooxoxxxxoooxoooxooooxxxxxoooxooxxxxxxoxoxxoxxxoxxoxxoxoo
xooxooooooooxxoxxxooxoooxoxoxoxxxxoooooooxxxxxooxxooxxxxooooxoxxxxoxxoooxoxxxoooxxoxoooxxooxxxxxxooo
xxxoooooxoxxxoxoxooxxxooxoxoxoxxooxoxoxxxoxxoxooxxoxooooxxxxxxoxxxoxxooxxxooxoxoxxooxxoooooxxxooxxoo
ooooxooxxooxxoxxxoxoxoxxxooxxooxxxooxoooooooxoxxooooxxoxxoxxxxxoxooxxoxoxoooxoxxxxoooxoxxxooxoxooooo
xxxoxoxxxxooxoxoxoxoxooxxxxoxxooxxxooxooxooxooooxxxoxoxxxooxxoooxooxxoxoooxxooxxooxoxxooxoooooooxxox
xxxoxxoxxooxxxoxxxooxxxxxooxxooooxoooxxxooooxoooxoooxxxxxxxxxooxxxxooxoxoxoxooooxxoooxxoooooxxoxxoxx
xxooxoxoxoxxxxooxxxoxoxxxxxoxooooxoxooooxxoxxoxxxooxxxxoxooxxoxoxxooxoxxxoxxoooooxooooooxxxxxxxoxoxx
xxxxxoxxxxooxoxxxooxxoxxxxooooxxooooxoxoxxooxxoxxoxoxoooxxoxxxxoooxooxoooxooooxoooooxoxxxxoxxxxxxoxx
xxoxxxooooxxooxxxooxxxoooooxooooxoxoxxxoxoxoxxxoxooxxxoxoxooooxxooxooooooooo
