# Grüße, 塩釉 🏺 von Ann
ooooxooxxoxoxoxoxxxxxoxxxoxooxxxxxxxxxooooxxoxxoooxxooxoooxoxxxxooxxxxxxxxxoooooxoooxoxxxoxxxoxoxoxx
xxooooxxxxxxoxooooxxxxxoxxxoooxoxxxxxoxoooooxxxxxxooooooxoooxoxxxxxxxooxxooxxxoxooxxxxxoxxooooxooxxx
xxxoooxxoxxxooxoxoxoxxxxxoxoooooxxooxxooxxoxxoooxoxxxxxoxoxxxxxooxooooxooxxoxxxxxoxoxxxooxxoxoooxxxx
xoooooooxoooxoxoxxoxxoooxxxxoxxoxoxxxxoxxxooooxxxxxoooxooxxxxxxxxooooxoxxxxxoxxoooooxoxoxxoxxxxxxxxx
xxxxooxxooxxxxoxoxooooxxoxxoooxoooxoxoxxxooxooxoxxxxoxooooooxxoxxoxxxxxxxoooxoooxxxoxoxxxxooxxooooxx
oxxxxoxxxoxooxxxoxxxooooxxxxooxoooooxoxoxoooxxoxxxoxxoooxooxxoxxxxoooxooooxxxxxooxxoxxxoxxxxxxxxooox
xxxxooooooooxxxoxxxoxxxoxxxxxooxoxxxxxxxxoxxxxooooxxxxxxxoxxxoxxxxxooxooxxxxxxxoxxxoooooxxxoxoooxoxo
xoooxxooxxxxxoxxxoxxoxooooxxooxoooxxoxxxoxxooooxxxooxxxoxxooooooxxooxooxxxxoxxooxxoxoxxxxoxxxoxoxxoo
ooxxxxxooxxxoxxxoxxxxxooxxxoxxxoxoxoooooxxxoxxxoxoxoxoooxxooxoooxoxxxoxooxooooxxoxxxooxxxxxooxxoooxo
ooxxxxxoxoooooooxooxxxooxxxxxxxxxoooxxooxoxxxooxxxooooxooxxooxxoxxxxoxxoxxoxooxxxxxooxxoooooxoxoxxxo
xoooxxxxxooxoxxooxxxxooxoxooooxooxxoxxxxooxoxoxoooxoxxxxxxxooxooooooxxooxxxoxxoxxooxxooxxxooxoxxxooo
xxooooxxxxxxooxoxoxoxxxooooxxoxxxxxoooxoooooxxooxoxxxxxxxoxoxooxooxoooxxxooooxooooxoxxxoxoxooxxxxoxo
ooxoxoxoxxxoooooooooxoxxxoxoxxxoxxxxxoxxoooxoxxxoxxxxxooooxxxoxxoxxoxxxooxxoxxoooxooxxoxxxxoooooxxxo
xxxxxoxxxxoxxoxxxxooxoxxoxxxoxooooxoxoxoxoxoxoxxoxxxoooxxxxxxxoxxxooooooxxxoxoxxxoxxxoxoxxoxooooxoxx
oxxoxxooooxoxxxxxxxoxoxoxxxxoxoxooooxxoxxoxoooooxoxoxxoxxxoxxoxxxxooxoxoxoxxoxxooxooooxxoxxoooxxxoxx
oxxxoxoooxooxxoxxoooooooxxxoxxxxxxooxxxoxxxxoxxooxxxoxoxxxooooxxooxxxxxxxoxooxxooxxxxoxxxxoxoxxooooo
xxooxxxxxooxxooxxoxoxoxooxxxoxoxoxooooxxxxxoxxxxoxxxxxxxxxxoxxxoxxoxoxooooooxooxxoooxoxxxooxxxooxxox
ooxxoxooxxooooxoxxxoooxoxoxxooxxxoxoooxoxxoxooxoooooxxoxxoxoxxxoxxooxoxooxxxoxxxoxoooxooooxooxxxoxxo
oxxxoxxooxooxoxoxxoxooooooooxxooxoxxxoooxoxoxoooxxoxxxxxooxxxxooooxxxoxxooxxxoxxxxxoxoxxxoxxxxooxxxo
ooooxoxxxooxxooxxxxoxxxxoooxxxxxooxxoxooooxxooxxooxooxxxoxxxxxxoxooxxxooxxooooooxxxxxoooxoxxxxoxxxox
oxooxoxxooxoxxooooxoxoxxooxoooxxooxxxooxxooxxxooxoxoooooxxxoxooxxooxxoooxxoxooxxoxxxooxooxooooxxxoxo
ooxxxxxoxoxooxooxxxxxxooxoooooooxoooxoxoxoooxxxoxxoxoxxxooxxoooxxxooooxxooxxxoxxoxxxoxxxoooxxoxxxxoo
oxxoooooxxooxxooxoooxooxxoooooxoxxxxoooxoxooooxooxxxxoxxoxxxxoxxooxoooxoxxoooxooooooxoxoxoxoxxxoxxxo
xoxoooxoxoxxooooxxooooxxooxooxxoxxxooxxoooxxxxooxxooooxoooooxooxxxxxxxooxooxxoxxooxxxxxxoooooxooooxx
oxxoooxoooxxooxxxxooooooxxooooooooooxxxxxooxxoxoxoxxxooooooxoxxoxxxxxxooooxxooxxxxxxxoxoooxxoxxoooxx
xoxxxxxoooooxoxxxxxxxooxxxxoxxoxxoooooxoxxxxoxooooxoxxxoxoxxooxooxxxxooxoxooxoxxxxooooooxooxxxooxxox
xoxoxoxxxxoxxoxoxxxoxxooooxxxxxxoxxxoxxxxoxxxxoxxoxxxoxxxoxoooooxoooxoxxxooxxoxoxxxxxxxxxoxoxxxooxoo
ooxxxxxoooxxxxxxxxxxxooxxxxxxoxxxoooooooxoxoxxxoxoxxxoxoxoxooooxoxxoxxoxxxooooxxxxxoxxxoxoxxxoxoxxoo
xoooxoxxoxxoooooxxxxxxooxxxxxxxoxoxooooxooxoxxoxoxooooxoxoxoxxxoooxoxxxxoxoxxooxxoxxoxooooooxooxxooo
xoxoxoooxoxoxxooooxoxxooxxooooxoooxxxxxxxxxxooxooooooxxxxoxxooxoooooxxxoxooxxoxxxoxxxxxooxoooxxoxxoo
oxooooxxxoxxooxooxxxooxxoxxxxoooxoxxooooooooxooxxxxoxooxxooxxooxoooooxxoxoxxxxooooxxxxxoxoxxxoxxxoxx
xoooxoooxoxoxxxoooooxxxoxxooxoooxxxxxxooxoooxoxoxoxxoxooooxoooxoxoxoxxxoxoxooxoxoxoxxoxoxxooooooxoxx
xoooxoxxxoooxxoooxxoooxoxoxoxxooooxxooxoooxxxoxxooxxooxooxoxxoxoxoxoooooxoooxoooxoooxxoxxooxxxoxxoxo
xoxooxooooxxoxxxxxxxxxxxxxxoooxxxxxoxoxoxoooooooxoxoxxxoxooxxoxoxxoxxxxoxxxoxooxxxooooxooxxoxoxxxoxx
xxxoxxxoxoxxxoxooxxoooooxxooxxxxxoxoxxxxxoxxooxxxxxoxooxoxooooxooxxxxxxxxoxoxoxxxooooxxoxoxooxoooooo
xxxxxoxxxoxoxooxxxoxoooxoxxoxoooxxooooxxxxxxxoxxoxxoxxxxxxooxxooxoxoooxoooooxoxxxxooxoooxoooxoxoxxxo
xxxoxooooxooooxoooxoxoxxoxxoxxxxooxxxooxxoxoooooooooxxooxoxoxoxxxoooxooooxooxxxooxxxxxooooxoooxxoxxx
ooxoooxoxxxxxoxoxooxxxxoooooxxoxxooxxxxxxxooxxxxoxoxxxxooxxxoxooooxooxxoooxooxxooxxoooxooxxoxooxxxoo
ooooxxxoxoooxxoxxoxxxxooooxxxxxooxxoxxooooxxxoxoxxxooxxoxxxxoxoxooooxooxxoxoooooxoooxoooxooxxxoxxooo
oxxoxxxooxxooxooooxxxxxxoxxooxxoooxoxoxxxoxxxooxxoooooooxxxxxooxxxooxxxoxxxooxooxxxooxoxxxooooxxooxx
xoxxoxxxxxxooooxxxxxxooxoxxoooooxxxxxxxxxoxxxoooxxoxxoxxxoxooxoxoxooooxoxxxxoxxxxoxoooxxxxoooxooxoox
oxooooooxxooxoooxooxxoxoxxxxxxxooxxooxooxxooooxoxxxooxxoooxxooxxxoooxooxxooxooxoooooxxooxoooxxxoxoxo
xxxxxxoxxoxooxoooxooooxoxoxoooxoxxxoooxoxxxoooooxooxooooooooxoxxxxoxxxxxxoxxxxxxooxoxxxoooxxxxooooxx
xxxxoxxxoxxoxoxxoooxooxxxoooxxxoooooxxxoxxoxxoxxxooxxoxooxxxxoxoooxxoxooooxxooxoxxxxoxxoooxxxoxoooxx
xoooxxooooooxxoxxooxxxooxxxxxoxooxxoooxoooxoxxooooxxxxxxoxxooxxoooxoxoooooooxoooxoxoooooxoxoxooxxooo
xooxxxooooooxxxoooxooxooooxxoxxxxoxxxoxoooxxxxoooxxxxoooxoooooooxxxxxxxxxoxoxxxoxoxxoxxoxxxooooxxxoo
ooxxxoxooxxxxxxxooxooooooxoxxooooxxoooooxoxxxxxoxooxxooxxxxooooooxxooooxoxooooxxxoxoxoxoooxxooxxooox
oooxxooooxooooooxoxxxxxoxoxxxoxoxxooooooxxxoooooxxooooxxxxxoooxxooxxoxxxooooxoxxxoooooxoooooxxoxxxox
xxooxooxxoooxooooxxooooooxooooxxxxxxxoxoooxxoxxoooooxxoxxoooooooooooxxooxooxxxxoxxxxxoxxxoxxxooxxxxx
xxooooxoooxxoxxxxxxxxxxxoxooooxooxxxxxxoooooxoxxxoooxxoxxooxxxxoxxooxxoxxxxxoxooooxxxoxxoxxxoxxoxoxo
oooxoooxoxxxxxooooooxoooxxxoxxxoxooxxooxoooooooxxxxoxxooooxoxxxxxoxxooxxoxxxxxoxxxoxoxxxxoxoooooxooo
xooxxoooxoxxxoxxoxooxooxxxxooxooooxooxxoooxxooxxooxoxooooooxoxxxxoooooooxoxoxoxxxoxxxxxoxxxooxooxxox
xxoxxxooooxoxoxxxoxoxoxxxxxoooxooooooxxxoxxoooooxxxxxxxxxxxoxxoxxxooxoxoxooxxxoxoxooooxoooxoxoxoxxxx
xoxxoxoxooxxoxxxoxooooooxoxoxxoxxooxxoxoxooooxxxxxoxxxooxxooooxxxoxxxoxoxoxxooxxxxooxxxxoxxxooxooooo
xxxxxooxxxooxooxxxoxxxxoxxoxxxoooxooooxoooxxxoxxoxxxxoxxxxoxxoxxoxxxooooooooxxxoxxooxxooxooxxxooooxo
oxoxxoxxxxooooxoxoxoooxoooxxoxxoxxxxxoxooxxoxxxoooooxxoxxoxxxoxoxoxxxxoxxxooxxoxxoxxoxooooxxxoxxoxxx
ooxxoxxxoxooxooxoxxoxxooooooxoxxxooxxoxxxxxxxoxooooooxoxxoxoxxooooxxooxoxoxxooxoxxxoooxxxxxxoxxoxoxo
ooooxoxxxooxxxxoxxoxxoxxxxxooooxxoxooxooooxoooxxxoxoxxxxxxxoxoooxooooxxoxoooooooxxxxxxxxxxxoxxxoxoxo
oxxxoxoxxooxxxooooxxooxooxxoxxxoxxxoxooxoxxooxxooxxoooooxxoxxoxxxxxoxxoxxxoxxoxoxxoxxooxoxooooxoxxxx
ooxxooxoooxxxooxxxxooxxooxooooooxoxoxoooxooxxoxxxxxooxxxxxoxxoooxxooooxxooxxoxxxxoxoxxxxxoooxoxxoxxo
ooxoooooxoxxxxooxxxoxoxxxxoooooooxoxxooooxooooxxxoxxxxxxooxxxxxxoooxooxxoxxoooooooooxoooxxxxxxxoxoxo
xxxxxxooxxoxoxxxxxooooxxxoxxoxxxxoxxxoxoxoooxxoooxoxxxxoooooxooxxoxxxxxoxxxoxxooxoxooooxoxxxoxooooxx
xoxxxoxoxxxxooxxxxooxxoxoxoxxxooooooxoxoxoxoxoooxxoxxoxoxooxoooxoxxoxxooooxoooxoooxoxoxxoxxxxxooxxoo
oxoxxoxoooooxxoxxooxxoooxoxxxooxoooxoxoxoxxooxooooxooxxooxxoooxxxxxoxxooooxxoxoxxoooooooxoooxxxxxoox
xxxxxoooooxoxooxoxoxxxooooxoooxoooxxxoxooxxoxxooxooxoxoxoxxoooooxxooxxxoxoxoxxxxxoxxooxooooxoxoxoxoo
ooxxoxxxxoxxxxxxoxxoxxooxxoooxoxoxooooooxxxxxxxoxxxoxxoxxooxooxxoxoxoxooxxooooxooxxoxoxxooxoxoxoooox
xxoxoxoxooxoooooxoxxxoxxxxoxxxooxoxooooxxxoxoxoooxooooxxoxxoooxooxxoxxxxxxoxooxooxoxooooooooxxxoxooo
xxxoxxxxxoxoxxoxoxoxooxxxxooooxoooxxoxxxxxxxoxxooxoooxoooxooxxxoooooxoooxxxxxoooxoxxxoxoxoooxxoxooxx
oxooooxoxoxxoxxooxxoxxxoxoxxxooooxooxxooooooxxxoxoooxooxxoooxxxxoxoxoooxooxoxxooooxxoxxxxxxxoxxxoxxo
xoooooxxoxooxoxoooooxoooxxooxooxxoxxxoxoxxoooooxooxooxooooxooxxxxxxxxoxooxxxxooxxxoxoxooxoooooooxoxo
xxoxxoxoxxxxxoxoxoxoxxoxoooxxxooooxoooxxoxxoooxxxoxooxxoxxxooxoooxxoooooxoxoxxxoxxxxxxxoxxxoxooxxxox
oooxoxooooxxooxxxxxooxxoxoxoxxxoxoxooxoooxooooooxooxxxxoxoooxxoxxoxoxxxoxooxooooxxooooxoxoxxxxxxoxxx
xxxxoxoooooxoxooooxoooooxxxoxoxoxoxoxxxoxxoxxxoxxooxoooooxooooxooxxxxoxoooxxooxooooxxxxooxoooooooooo
xooxxoxxxxooxoxxxxoooxxxxoooxxxxxxooooxxoxxoxoxoooxxxoxxoxxxxxoxooxxxxxoooooxooxxxooxooxxxooxoooxoxx
xxooxxxxoxooooxoooxxoxxoxxxxoxxxxooooooxooxxxxooooooxxooxxooxxooxoxoxxooxxoxxxooxxxoxxooooxxoxxxxoxx
oxxoooxxxxxxxxooooxxxoxoooooxooxxxooxxxoxxooxxoxxoooxxooxxxooxooooxoxxxoxoxoxoxxooxxoxxooooxooxxxooo
ooooxxooxooxxxoxxoxxxooooooooxooxxoxxxooooxxooxoxxxoxxxoxxxxooooxxxoooxxoxxoooooxoxoxoxxxxoxxoxxxxoo
oxoxxxooxxoxoxooooxoooxooxxxxxxxoxxxxoxxoxxxooxxoxooooooxoxoxoxxxxxoxxooxxxxxoxxooooxxooxxooooxxxxxo
oxxxoxxxooxxxooxxoooooxxooxoooooxooxxxoxxxxxxxxxxxoxooxoooooxxoooxooooxxxxxoxxxxxxxooxxooooxoxoxooxx
ooooooooxxooxoxoxoxxxoxxxxxxoooooxooxoxxxxooooxoooxxxxxoooxooxxoxxoooxoxooxoxxxoooooxxoxxxxxxoooxxoo
xxoxxoooxxooxoxxoxooooxxxxxoooxoxoxxxoxxxxoxooxxooxoxxooooooxxooxoooxoooxxoxxxoooxooooooxoxoxxooooxo
ooxoxxxxooxoxxxoxooooxoxooxoxoxoooooxxxoxoxoxoxoxxxxxoooooxoooooxoxooxooooxooxxxoxxxxxxxoxxxoxoxoooo
ooxoxoooooooxxxxxxooxoxoxooxxoxxxoooxxooxooxxxooooxoooxxxxxoxoxoxoxoxooooxooooxooxxoooooxooxxooxxxxx
xooxxxxxxxooxoooxooxoxooooxxxoxoxoxoooxxxxxoxxoxxoooooxooxooooooxooxxxxoxxxoxoooxoxxooxoxoooxoooxxoo
ooxxxxxoxxxooxxoooxoxxoxooxxooxoooxoooooxxoxxoxoxxxxxxoxxoxooxxxoxooxooooxooooxxxxxoooxxoxxoxoxxxooo
ooxxooxoooooooooxxxxxxxoxxoxxxxoxxxooxoooooooxxxxxooooxoxoxoxxxxxoxxoxxxxoooxxxooooxxxxoooooxxooxxxx
xxxoxooxxxxoxoooxooooxxxoxooooxoxxxooxxoooxxoxxxooxxoooooooxxxooooooxoxxxoooxoooxxxoxooooxxooxoooxxo
xxooooxxoxxxxxxoxoxoxxxooxoxxooooooxxoxoooooxxxoxxooxxxxxoooxxxxxxxxoxoooxxooxooooxoxxxoxxxxxxxxxoxx
xoxxxooxoooxxoooooooxxxxxxxxxxoxxxxxxxoxxoxooxoooxoxxxooooxxxxxxooxoxxxooxxoxoxxoooxoooxoxxoooooxxxx
xoxxxxooxoxxxxooooxxxooooxoxoxooooxxoxxxoxxoxxxxooxxoxxoxooooooxoxooooooxxooxooxxxoxxoooxxxxoxooxxoo
oxooxxooooxxoxxoxxxxxoxoxxxoooxxoooxoooxooxoooooxxooxooxxoxoxxoxxooxoxxxxooooxoooxooooxoxoxoooxoxoxx
oxxooooxxoxooooxooooooooxoxoxxooxoxxxooxxoooxoxxoxooooxxxxooooxoxoxoxxxoooxxoxxxxxoxoxoxooooxxxooooo
xoooxxxoxxooxoxoxoxxoxxxxoooooxxoxooooxooxxoooxoxxxxxxxxxoxxxxoxooooxxooooooxxoxxoxoxxoxxxxoxxxxoxox
ooooooxoxxooooxoxxxoxoxoooxoxoxxxoooxoxoooooxoxoooooxoooxooxxxooxxoxxxxxxxoxooooooxooxooooxooxxxxoxo
oxxoxxxxoxxoxxxxooooxoooooooxxoxxxooxxxxxooxxoxxxxxxoooooooxxxooooxxoxxoxxxxxoxoooxoxxxxoxxooooooxxo
ooooxxoxxxoxxxxxxoooxoxxooooxxoooooxoxooooxoxxxxxxxoxxxxxoxoxoxxxooxoooooxooooooxoxxxooxxxooxxxoxxxo
xxoxoxooooooxxooooxoxoxoxxxxooxxooxxooxooxxoooooooxoooooxxooxxooxoxxxxoxxxxoxxxxoooooooooxooooxxooxx
oxxxxoxxoxxoxooooxxooooooooo
