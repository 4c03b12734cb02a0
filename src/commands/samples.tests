// Pots that the tests of more than one command or feature use.

// Three long shards of a 124-32-12 band, a chip from it, and a chip from some other pot.
pub const tray: List<Text> = [
  "xoxooooxooxooxxxxoxxxoooooooxoxoooxooo",
  "ooxxoxooxxxxxxxoxxxooxoooooxooxxxxxo",
  "xox",
  "xxxoxoxxxxxoxxoooxxxxoxxooxooxxooxxxo",
  "xxxxxxxxxxxxxx",
]

pub const tray_report = """
  ANN & TOM

  Confirmed by 26 spare parity checks.
  filled    13-17        xoxxx
  shard     18-54        xxxox oxxxx xoxxo ooxxx xoxxo oxoox xooxx xo
  filled    55-58        oxoo
  shard     59-96        xoxoo ooxoo xooxx xxoxx xoooo oooxo xooox ooo
  filled    97-100       xxox
  shard     101-12       ooxxo xooxx xxxxx oxxxo oxooo ooxoo xxxxx o
  unplaced  several fit  xox
  unplaced  none fits    xxxxx xxxxx xxxx

  """

// The whole rim of a mug whose pattern is 86-43-8, from its 11th mark.
pub const mug_rim = "oxxxo xxoxo xoxox ooxxo xxoxx oooxo xxxoo ooxoo xxooo xxoxx ooxxo xoxxx oooxo "
  + "xxoxo xxxxx ooooo xxoox x"

// The shards of a jug whose pattern is 120-30-10.
pub const jug_front = "oxxoo xoooo oxxoo xxoxx oooxo xxxox oxxxo xxoox xxxxo xxxxo"

pub const jug_back =
  "oxoxx oxxoo xxxxo xooxx xxxxx xoxoo oxxxx xxxoo xooxx xxxxo xxoxx ooooo oxoxx x"

// The shards of a 124-32-12 pot. Both have its first mark.
pub const vase_front = "oooxo oxxxx xoxox xxxxx oxoxx xxxox xooox xxxox xooxo oxxoo xxxoo xoo"

pub const vase_back = "oxxxx oxxxo ooooo oxoxo ooxoo oxxox ooxxo xooxx xxxxx oxxxo oxooo"

pub const vase_report = """
  124-32-12     30 checks   ANN & TOM

  overlaps  1-58         2  {vase_front}
  filled    59-70           xoxoo ooxoo xo
  overlaps  71-1         1  {vase_back}

  """

pub const long_card = """
  # Pattern 1080-30-110. Keep this code, since reading the shards needs it.
  # Stamp 1080 marks from left to right, one every 2.03 mm.
  # Minimum shard: 30 marks (61.11 mm).
  # Loss allowance: 110 marks (224.07 mm).
  # Without the code, rim identify can't find a band of over 1,000 marks.
  oooxo oxoxx ooxoo xooox oxoox oooxx  # from 0.00 mm
  oooxo oxxox xxxox xxxxx xooox oooxo  # from 61.11 mm
  oooxx xxoox xxxxx xxoxx oxoxx oooox  # from 122.22 mm
  oooxo oxoxx oxxxo xxxox xxoox ooooo  # from 183.33 mm
  oooxx oxxxx ooxxo xoxoo xoooo xxxxx  # from 244.44 mm
  oooxx oxoxx ooxoo xooxo xxooo xxxxo  # from 305.56 mm
  oooxx xxoox ooxxo xoxxo ooooo xxxox  # from 366.67 mm
  oooxx xxxox xxxoo xoxoo xooxo xxxoo  # from 427.78 mm
  oooxo xxxox oxxoo xooox ooxxo xxoxx  # from 488.89 mm
  oooxx oxxxx ooxoo xxxxx xxooo xxoxo  # from 550.00 mm
  oooxo oxxxx ooxox xxxxx xxxoo xxoox  # from 611.11 mm
  oooxx xxxox xoxxx xoxoo xoxxo xxooo  # from 672.22 mm
  oooxx oxxxx xoxxo xxooo xxoxo xoxxx  # from 733.33 mm
  oooxx xxxox xoxoo xxxoo oooxo xoxxo  # from 794.44 mm
  oooxo xxxxx xoxox xxoxx xxooo xoxox  # from 855.56 mm
  oooxo xxoox ooxox xxoxx xxxoo xoxoo  # from 916.67 mm
  oooxo oxoxx ooxox xxxxo xxxoo xooxx  # from 977.78 mm
  oooxx xxxox xoxxo xxxoo xxxxo xooxo  # from 1038.89 mm
  oooxo xxoxx ooxxo xxoxx xoxoo xooox  # from 1100.00 mm
  oooxo oxoxx xoxxo xooxx oxooo xoooo  # from 1161.11 mm
  oooxo xxoox xxxxo xxoox xoxoo oxxxx  # from 1222.22 mm
  oooxo xxoxx xoxxo xxooo xxxxo oxxxo  # from 1283.33 mm
  oooxx xxoox xxxxx xxoxx oxoxo oxxox  # from 1344.44 mm
  oooxx oxxox ooxox xxxox ooxxo oxxoo  # from 1405.56 mm
  oooxo oxoox xxxoo xooox oxxxo oxoxx  # from 1466.67 mm
  oooxo xxxxx xoxxx xooox oxxoo oxoxo  # from 1527.78 mm
  oooxx xxxxx xxxxo xooox oxoxo oxoox  # from 1588.89 mm
  oooxo oxoxx xoxox xooxo oxoxo oxooo  # from 1650.00 mm
  oooxx oxxxx ooxox xxoxo oxoxo ooxxx  # from 1711.11 mm
  oooxo xxxox ooxxo xxoox oxxxo ooxxo  # from 1772.22 mm
  oooxo oxoxx ooxoo xxooo xxxxo ooxox  # from 1833.33 mm
  oooxx xxxxx oxxxo xxxox xooxo ooxoo  # from 1894.44 mm
  oooxo oxoxx xoxxx xoxxo xoxxo oooxx  # from 1955.56 mm
  oooxx xxoxx xxxox xxoxo ooxxo oooxo  # from 2016.67 mm
  oooxx oxxxx xoxox xxxxx oxoxo oooox  # from 2077.78 mm
  oooxx xxoox xxxoo xxoxo xxooo ooooo  # from 2138.89 mm

  """
