#!/bin/sh
# Runs the built program, $PROGRAM, on the example worlds, and on large ones of several kinds.
set -eu

# Runs the program, saves what it prints in the file out, and checks its exit code.
expect_exit() {
  expected=$1
  shift
  code=0
  "$PROGRAM" "$@" > out 2>&1 || code=$?
  [ "$code" = "$expected" ] || { echo "$*: expected exit $expected, got $code"; tail out; exit 1; }
}

expect_text() {
  grep -qF -- "$1" out || { echo "expected '$1', but got:"; tail out; exit 1; }
}

project=$(dirname "$0")/..
example=$project/example

# Prints the nth fenced block of README.md.
readme_block() {
  awk -v n="$1" '/^```/ { fences++; next } fences == 2 * n - 1' "$project/README.md"
}

# The README's first world, command and report are just what a newcomer will see.
mkdir example
readme_block 1 > example/swords.txt
diff example/swords.txt "$example/swords.txt"
readme_block 2 | grep -qx "tmp/main example/swords.txt"
expect_exit 1 example/swords.txt
readme_block 3 | diff - out

expect_exit 1 "$example/shops.txt" "$example/crafting.txt"
expect_text "Found 2 endless loops and 1 limited route"
expect_text "3 times, for 120 coins in all"
expect_exit 0 "$example/shops.txt"
expect_exit 1 "$example/salvage.txt"
expect_text "Repeat     91 times:"
expect_exit 2 missing

# 20,000 items in 8 tiers, each made from two of the tier below and salvaged into them again. The
# 2,000 vendors are split among 20 pairs of rival factions, and pay half of an item's fair price.
awk 'BEGIN {
  width = 2500
  for (faction = 0; faction < 20; faction++) print "exclusive friend" faction ", foe" faction
  for (i = 0; i < 8 * width; i++) {
    if (i % 10 == 0) {
      print "vendor v" i
      print "discount 20% for friend" (i / 10) % 20
      print "discount 10% for foe" (i / 10) % 20
    }
    if (i < width) {
      fair[i] = 10 + i % 40
      print "sells 5 i" i " for " 5 * fair[i]
      if (i % 7 == 0) print "sells 1 i" i " for " fair[i] - 1 " limit 10"
    } else {
      a = i - width
      b = a - a % width + (a + 1237) % width
      fair[i] = 2 * fair[a] + fair[b] + 3
      print "recipe 2 i" a " + 1 i" b " -> 1 i" i " fee 3"
      print "salvage 1 i" i " -> 1 i" a " + 1 i" b
    }
    print "buys 1 i" i " for " int(fair[i] / 2)
  }
  printf "vendor generous\nbuys 1 i%d for %d\n", i - 1, fair[i - 1] * 0.95 > "generous"
}' > large

expect_exit 0 large
expect_text "Found 0 endless loops and 0 limited routes"

# The top item's price can be beaten only with discounts, seven recipes from the raw materials.
expect_exit 1 large generous
expect_text "Needs: "
expect_text "generous:2"

# 20,000 limited routes, each of which has to be compared at a thousand sizes and at its largest.
awk 'BEGIN {
  for (i = 0; i < 20000; i++) {
    print "vendor v" i
    print "sells 7 ore" i " for 10"
    print "buys 1 bar" i " for 15 limit " 5000 + i
    print "recipe 2 ore" i " -> 1 bar" i
  }
}' > limited

expect_exit 3 limited
expect_text "Found 0 endless loops and 20,000 limited routes"
expect_text "1,000 times, for 85,000 coins in all, as v2000 buys only 7,000 bar2000"
expect_text "1 time, for 85,005 coins in all, as v2001 buys only 7,001 bar2001"

# A game of 14,000 lines, where nine crafted items in ten salvage for half their parts. In `dusty`
# they give some dust too, so that nearly every recipe is in a cycle.
game() {
  awk -v extra="$1" 'BEGIN {
    width = 500
    for (i = 0; i < 10 * width; i++) {
      if (i % 20 == 0) print "vendor v" i
      if (i < width) {
        fair[i] = 10 + i % 40
        print "sells 5 i" i " for " 5 * fair[i]
      } else {
        a = i - width
        b = (i * 7919) % (a - a % width + width)
        if (b == a) b = (a + 1) % width
        fair[i] = 4 * fair[a] + 2 * fair[b] + 1
        print "recipe 4 i" a " + 2 i" b " -> 1 i" i " fee 1"
        if (i % 10 != 0) print "salvage 1 i" i " -> 2 i" a " + 1 i" b extra
        if (i == 2000) print "salvage 1 i" i " -> 5 i" a " + 2 i" b > "slip"
      }
      print "buys 1 i" i " for " int(fair[i] / 4)
    }
    print "buys 1 dust for 1"
  }'
}

game "" > plain
game " + 1 dust" > dusty
for world in plain dusty; do
  expect_exit 0 $world
  expect_exit 1 $world slip
  expect_text "Found 1 endless loop and 0 limited routes"
  expect_text "Each turn gains: 1 i1500"
done

# The large world again, where every third vendor trades only with one of the factions.
awk '{ print }
  /^vendor/ && ++n % 3 == 0 { print "requires " (n % 2 ? "friend" : "foe") n * 7 % 20 }
' large > members
expect_exit 0 members
expect_exit 1 members generous
expect_text "generous:2"

# The limited routes again, each at a guild's vendor, and with a discount that it can do without.
awk 'BEGIN { for (i = 0; i < 40; i++) print "standing guild" i }
  { print }
  /^vendor/ { n++; print "requires guild" n % 40; print "discount 10% for guild" int(n / 40) % 40 }
' limited > guilds
expect_exit 3 guilds
expect_text "Found 0 endless loops and 20,000 limited routes"
[ "$(grep -c 'Needs: guild[0-9]*$' out)" = 20000 ] || { echo "expected one standing each"; exit 1; }

# One saw in stock, and 5,000 things that pay without end for a player who keeps it.
awk 'BEGIN {
  print "vendor v\nsells 1 saw for 30 limit 1"
  for (i = 0; i < 5000; i++) {
    print "sells 1 axe" i " for 9\nbuys 1 iron" i " for 5\nbuys 1 wood" i " for 5"
    print "salvage 1 axe" i " + 1 saw -> 1 iron" i " + 1 wood" i " + 1 saw"
  }
}' > saws
expect_exit 3 saws
[ "$(sed -n '/without end:/,$p' out | grep -c buys)" = 10000 ] || { echo "expected each price"; exit 1; }
