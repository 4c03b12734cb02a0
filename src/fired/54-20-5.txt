# yz
oooxxoxxxxoxooxoxooooxxxxooxxoooxooxoooxxxxxxxoxxooxoo
