# ANN & TOM
oooxooxxxxxoxoxxxxxxoxoxxxxxoxxoooxxxxoxxooxooxxooxxxooxooxoxooooxooxooxxxxoxxxoooooooxoxoooxoooxxox
ooxxoxooxxxxxxxoxxxooxoo
