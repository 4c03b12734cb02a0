# Made by Ann. 2027!
ooooxxooxoxoxxxoxxxoxoxxxxooxxxxxxxooooxxxoxxoxxxoxxxoxxxxoxooxxxxxxxoooooxoooxoxxxxoxxoooxxxoxxoxxx
xxxoxooooxxooxoxoxxooxxoxxooxooxoxxxxxooooooxxxxxxxxxxoxxxoxxoooooooxxxxoxxooooxooxxoxxxoooxoxxxxooo
oxoxxxxoxoooooxoxxxxxoxoooxooxxoxoxxxoxxxxooxooooxoxoxxooxxoxxxxxxxoooxoxxxxxoooooooxxoxxoooxxoxxxoo
xooooxxoxxxoxxxooooxxxxxxxxxxxoxxxoxoxxxooxxxxoxxoooooxoxoxoxxxoooxooxxooxoxoxxxxoxoxooooxxoxxxooxox
oxxxoxxxooxxoxxxoxooooooxxoxxoooxoooxoxoxoooxoooxxxooxxooooxxoxxxxoxxxxxooxxooxoooxxxxooxoooooxxoxxo
ooxxxxxooxxooxoxxxxxxoooxooooxooxxxxxxxooxxoxxooxooooxxxooooooooxoxoxxxxxxxxxooxxooxxoxoxxoxxxxoooox
xoxxoxxxooxxooxxooxxxxoxxoxxxoooooxxxoxooxxoooxoxxxoooooxxxxoxxoxooooxoooxoxxxxxxxoxoxooxxxoxxxoxxoo
ooooxxooxooxxoxxxoxxxxoxxoooxxoxoxxooooxxooxoxoxxxoxoooxooxxoxoxxoxoxoooooxxxxxxxxxxxoxxooxooooxooxx
oxooxooooxooxxxoxxooxxooxxxxooxxoxxoxoooooooxoooxoooxxxoxxxoxxxoxxxoxxooxxxooooxoooxoooxxooxoxoxxooo
oooxxooxxoooooxxxxxxoxxoxoxoooxxoxooooxxooxoxooooxoooxxxxxoxoxxxxxxxxooxxxxooxooooooxxoxxoooxoxoxoxx
xxoxoxxxxxoooxxooooxoxoxooxxooxxoxoxxoxoxxxxxoooxoooooxoooxxoxxooxxoxxxxxooooxxxooooxooooxxxoxoooxxo
xxxoxxoxoxxooxxoooooooooxoxoxoooxoooxxoxxxoxxoooxoxxxxxooooxxxoxxooxxoxxoxoxxoooxooxoxxxxoooooxooxxx
ooxooxxoxxxooxoooxxoxxxoxooooxoooxxxoxoooxxxxxooxooooxoxxxooooooxoxxxoooxooxxoxoxooxoooxxoxxoxxoooox
xxxxxxoxxooxoxxxoxxoxxoxoxxoxoooooxoxxxoooxoxoxxxxxxoxoxoxxoxxooxooooxxxxxoooxoxoxoxoxxxoxxooxoxxooo
ooooxxxoxxxoxooxxxoxxoxoooxxxoxoxxxooooxoxxxxoxxoxxxoooxxooooxxxoxoxxoooooxoooxoooxoxxxooxxoxoooooxo
xoxoxooooxoxoxoxxxoxoxxxxxxxoxxxoxoxoxooooooxooxxooxxoxoxxoxxoxxoxoxxoxooxxooooxxoxxoooxxoxxooxxxxox
xoxxoxooxoooooxoooxxxxxoxxxoooxxxxoooxxoxoooxooooxooxxoooxoooxoxoxxxoxxooxoxooooooooxxoxxxxxxooxxxox
xoxxxoxoxooxxxxooooxxxoxxooxoooxoooxoxxxoxoxooxxxoooooxoxoxooxxooxxxooxxxxxxooxooxxoxooooxoxxxoxxxxx
oxxooxxoooooxxooxxooooooxoooxooxxxxoxxooxxoxxxxxxooxoxxooooxxooxoxoxoooxoooxxooxoxoxooxoxoooooxxxxxx
oxxoxxxoxoxxoooxoxxooxooxooooxooxxooxxxooxxxxxxoxoxoxxooxoooooooxoxoxxoxxooxxxxxxxxoxooxxoooxxxoooox
oxoxoxoxxooxoooxoxxoxooxoooxxoooooxxxxxoooxxxoxoooxooooxoxxoooxoxooooxoxxxxxxxxxoxooxxooooxooxoooxoo
ooooxxxoxooxxxoxxoxxxxoxxxxoxooooxxooooxxxoxxxxxxoxxoxoxxoxooxxxooooxoooooxoxxxoxoxoxxxxxoxoooooxxxo
ooooxooooxxxxxoxoxxoxxoxxxxoooxxxxooooooooooxxooxxxxxoxxxxoxxoooxxoxoxxxxxxooooxooxxxxxxoooxxoxxxxox
xxooxxxxxoooooxoooxxxxxxxoxxxoxxxxxooxoxxxxoxooooxxoxxoxoxxxxxoooxoooxxxxoxxxxooooooxoxxxoxxxxxxxxox
xxxoxxxxoxxxoxxooooxxxxxoxoxoooxxxoxxoxooxooxxxoxoooooxxoxxxooxxooxooxxxxoooxooxxxooxooooxxooxoxxxoo
oxxxxxxxxoooxoxxxoooooooxoooxoxxxxoxxooxxooooooooxxoxxxooooxooxxxxxxxoxxoxxxxxoxoxooxxoxxoooooxoooxx
xxxoxoxoxoxxoooxxxoxxoxoxooooxxoxxxoxxxxoxooxxoxxxoxooxxoxooooooxoxxxxxoxxxxxoxoxxxoxxoooxxooxxoooox
oooxxooxoxxxxxxxxxxoxoxoxxooxoooooxxxxxoxxxxxxxoxoxxooxxoooxxoooxooooxooxxooxxxxxxoxxxoxooxoooxxoooo
ooooxxoxxxooxxoxxoxoxoxxxxxxoxoxxxxooooxxoxxoxoxxooxxooxxooooxooxoxxxoooooxxooxooxxxxoxooxxooooxooox
oxxoxooooxoooxxxoxooxxxoxxxxooxoooxoxxooooooxxooxoxoxxxoxxoxxxoooxxooxoxoxxooooxooxxxxoxxooxxxoxxoox
xoxoxoxoxoooooxxooxxoxxoooxxxxxxoooooxoxoxooxooooxoxoxoooxxxoxxooxooxoooxoxoxoooooooxxoxxxxxxoxxxoxx
xxoxxoxooxooxxxooooxooxxoxxxoxoxxxoxooxooxxoxooxxoooooxoxxxxooxoxxxxooxooooxxxoxooxoxooooxxooxoooxxx
xxoooxxoxooxxoxooxooooooxooxxoxxxxoxxoooxxxxoxxooxoooxxooooxoxxxoooxxoxxxxoxxooxoxxoxoooxoooooxoxoxx
xxxxoxxxxxxxxxxoxxoxooooxooooxxoxxoooxoxoxoooxoxoooxooxoooooooooxoxoxooxxoxoxoooxooxxoxoooxxxxxoooox
xooxoxoxoxoxoxxxoooxxoxooxxxxoooooxoxxxoooxoxoxxxoxxooooooooxxxoxooooxooxxoxxxxooxxxoxoxxoxooooxxxoo
ooooxxoxxxxxxoxoxxooxoxooxoxooxxoxxooooxoxxxxxoxxoxxxoxxxoxoxxxooxxoxoooooxoooxxxoxxxxxoxoxxoxoxoxoo
xxooxooooxxxxxxxxxoooxooxxxoxxoxxooxxoooooooxooxxxxxxooxxxxoxoxxoxxxooxoxxxooooxoxoxooxxxxoxoooxxoox
ooxooxoxxoooooxoooxoxxxxooxooxxoxxoooxooxoxoxooooxxoxxxooxooxxoxxxxoooxxoooxoxooooooxoxxxxxoxxxxxoox
xooxxoooooxooxxooooxoooxxoxxxxoxoooxxxxxoxxooxooxoooooxoxxxxoxxooxxxoxxxooooxxooxoooxooooxxxxxooxxoo
oxoooxxooxoooooxooooooooxoooxoxxxoxxxxxoxxxooxxxoooxxxxooooxxxoxoxoxxooxxxoxoxooooxoooxxxoooooxoooxx
oxxxoxxoxxxxoxoooxoooxxoxooooxxooxoooxoxoxxooxxxoxoxooooxxooooooxxoxxxooxooxxoooxxxxoxoxoooxoxxoooox
xxxxoooxoxxxooxxoxoxxxxoooxoxoooooxxxxxoxoxoooxxxoxoooxoxxoooxooxooooxoooxoooxoooxxxxxooxxooooooxooo
ooooxxoxxxxxxxxoxooxxoxoxoxoooooxxxooooxxxxxooxxoxoxooxxxxoxxooooooxxoooooxxooxxxxxxxxxxxoxxooxooxoo
ooxoxooooxxxxxxxoxoxoxoxxxxoxoxxxooooxooooooxxxxxoooxoooxoooxooxxxoxoooooxxooooxoxoxxoxxxoxxoooxxxox
oxooooooxoooooxooxxxxxxxxoxxooxxooxoxoooooooxooooxxxxxxxxxxxxxxoxxxoxooxxooooooo
