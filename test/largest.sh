#!/bin/sh
# Makes and breaks the longest bands: one that's mostly words, and one that's mostly parity.
set -eu

# Prints the shards that are left if the band on `card` breaks into as many as its pattern allows,
# with the whole allowance lost between them. They're sorted, which jumbles their places.
break_band() {
  sed 's/#.*//' card | tr -d ' \n' | awk -v pattern="$1" '{
    split(pattern, part, "-"); size = part[1]; shortest = part[2]; loss = part[3]
    count = int((size - loss) / shortest); extra = size - loss - count * shortest; at = 8
    for (i = 0; i < count; i++) {
      length_here = shortest + (i == 0 ? extra : 0)
      print substr($0 $0, at, length_here)
      at += length_here + int(loss / count) + (i < loss % count)
    }
  }' | sort
}

# Prints the band on `card` as one line of two and a half turns, with every seventh mark hidden.
read_through_glaze() {
  sed 's/#.*//' card | tr -d ' \n' | awk '{ print substr($0 $0 $0, 8, int(2.5 * length($0))) }' |
    sed 's/\(......\)./\1./g'
}

round_trip() {
  "$PROGRAM" encode "$1" --circumference 10000 --stamp 1 --loss "$2" > card
  pattern=$(sed -n 's/^# Pattern \([0-9-]*\).*/\1/p' card)
  [ "${pattern%%-*}" -gt 9500 ] || { echo "$pattern isn't one of the longest bands"; exit 1; }
  break_band "$pattern" > shards
  read_through_glaze > rim
  awk '{ printf "1987.4/12-%06d: %s\n", NR, $0 }' shards > labelled
  for lines in shards rim labelled; do
    "$PROGRAM" decode "$pattern" "$lines" > out
    [ "$(head -n 1 out)" = "$1" ] || { echo "$pattern's $lines gave the wrong words"; exit 1; }
  done

  # The last map has every shard, with the label that it was typed with.
  awk '$1 == "shard" { printf "%s: ", $3; for (i = 4; i <= NF; i++) printf "%s", $i; print "" }' out |
    sort | cmp -s - labelled || { echo "$pattern's map has the wrong labels"; exit 1; }
}

round_trip "$(awk 'BEGIN { for (i = 0; i < 150; i++) printf "Salz %d!", i % 10 }')" 1000

# This much of that band gives the words with one spare check. Short shards of the rest confirm
# them, and each is entered twice, so that it overlaps its copy.
sed 's/#.*//' card | tr -d ' \n' > marks
cut -c 1-8230 marks > shards
"$PROGRAM" decode "$pattern" shards 2>&1 | grep -q '^With 1 spare' || { echo "expected 1 check"; exit 1; }
cut -c 8231- marks | fold -w 250 | sed p >> shards
"$PROGRAM" decode "$pattern" shards > out
grep -q '^Confirmed by 1,560 spare' out || { echo "the short shards gave: $(sed -n 3p out)"; exit 1; }
[ "$(grep -c '^overlaps' out) $(grep -c '^shard' out)" = "14 1" ] || { echo "the wrong shards overlap"; exit 1; }

round_trip "Ann" 9000

# That band has more parity than any in src/fired/. This is its checksum in the first version.
[ "$(sed 's/#.*//' card | tr -d ' \n' | cksum)" = "3285093772 9990" ] || { echo "the format has changed"; exit 1; }
