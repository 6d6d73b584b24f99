#!/bin/sh
# Runs the built program, $PROGRAM, on a huge roster, on the deepest and widest layouts, and on the
# largest leagues.
set -eu

# Checks a layout that's known to have problems, and looks for a line in the list. Any further
# arguments are options.
expect_problem() {
  expected=$1
  shift
  code=0
  "$PROGRAM" layout --roster roster --widths widths --clear clear --drawing out.svg "$@" > out ||
    code=$?
  [ "$code" = 1 ] || { echo "expected exit code 1, but got $code"; exit 1; }
  grep -qF -- "$expected" out || { echo "expected '$expected', but got: $(head -n 3 out)"; exit 1; }
  tail -n 1 out.svg | grep -qF '</svg>'
}

repeat() { awk -v count="$1" -v text="$2" 'BEGIN { while (count-- > 0) print text }'; }

echo 'font body height=10 { range U+0000 U+10FFFF 5 }' > widths
echo 'area map x=0 y=0 width=10 height=10' > clear
awk 'BEGIN {
  print "team,name,short_name"
  for (n = 0; n < 20000; n++) print "team" int(n / 5) ",선수" n ",P"
}' > roster

cat > layout <<'END'
screen width=1920 height=1080 font=body {
  each team { row { each player { panel width=fill { name width=..30 } } } }
}
scene game
END
expect_problem 'screen needs 40000 px of height but has 1080'

echo 'screen width=1920 height=1080 font=body { row { each player { name width=fill } } }; scene game' > layout
expect_problem 'screen needs 100000 px of width but has 1920'

{
  echo 'screen width=1000000 height=1000000 font=body {'
  repeat 198 'panel x=-1000000 padding=1000000 {'
  echo 'each player { name }'
  repeat 199 '}'
  echo 'scene game'
} > layout
expect_problem 'sticks out of screen by 1000000 px at the left'

# Each of these rows is too narrow, so each widens its children as it places them.
{
  echo 'screen width=1920 height=1080 font=body {'
  repeat 197 'row { box width=10'
  echo 'column { each player { name } }'
  repeat 198 '}'
  echo 'scene game'
} > layout
expect_problem 'screen needs 1975 px of width but has 1920'

# All but the first team are left out.
echo 'screen width=10 height=1080 font=body { each player team=team0 { name } }; scene game' > layout
expect_problem 'not checked: "선수19999", roster line 20001'
[ "$(grep -c '^not checked: ' out)" = 19995 ]

# The id that the scene shows is at the end of a long chain of blocks.
{
  echo 'block b0 { box id=badge hidden }'
  awk 'BEGIN { for (n = 0; n < 50000; n++) print "block b" n + 1 " { use b" n "; use b" n " }" }'
  echo 'screen width=10 height=1080 font=body { text wide; each player team=none optional { use b50000 } }'
  echo 'scene game show=badge'
} > layout
expect_problem 'screen needs 20 px of width but has 10'

# The most matches that a league may have. Only its last row has the filter's value.
awk 'BEGIN {
  print "team,role,name,short_name\nA,top,Ash,"
  for (n = 1; n <= 500000; n++) print "B,top,P" n ","
}' > roster
echo 'screen width=30 height=99 font=body { each player name=P500000 { name } }; scene game' > layout
expect_problem 'in 2 matches, worst in A vs B (with P500000)' --league blue,red --one-per role
grep -qxF 'league: 2 teams, 1,000,000 matches' out

# The most teams.
awk 'BEGIN { print "team,name,short_name"; for (n = 1; n <= 1000; n++) print "T" n ",P" n "," }' > roster
echo 'screen width=99 height=99 font=body { panel { each player { name } } }; scene game' > layout
expect_problem 'in 999,000 matches, worst in T1 vs T2' --league blue,red
grep -qxF 'league: 1,000 teams, 999,000 matches' out

# Two huge teams. Every name is clipped, and each team's first also covers the map.
awk 'BEGIN { print "team,name,short_name"; for (n = 0; n < 100000; n++) print "T" n % 2 ",P" n "," }' > roster
echo 'screen width=99 height=1000000 font=body { each player { name width=5 } }; scene game' > layout
expect_problem 'game: 100,002 problems' --league blue,red

# A number with a million digits, each at the largest width that a font may give.
echo 'font body height=10 { range 0 8 1; chars 9 1000000 }' > widths
{ printf 'name,short_name,gold\nAsh,,'; repeat 1000000 1 | tr -d '\n'; } > roster
echo 'screen width=99 height=99 font=body digits=widest { text "{gold}" }; scene game' > layout
expect_problem 'screen needs 1000000000000 px of width but has 99'

# A huge scene that's laid out twice, with a million characters in one entry of the widths. Half of
# them are the Kelvin sign.
{
  printf 'font body height=10 { range 0 z 5; chars 8 10; chars '
  repeat 500000 "$(printf 'a\342\204\252')" | tr -d '\n'
  echo ' 999 }'
} > widths
awk 'BEGIN { print "name,short_name"; for (n = 0; n < 50000; n++) print "K" n "," }' > roster
cat > layout <<'END'
screen width=99 height=1000000 font=body digits=widest {
  row { text 1 padding=10,0; box width=5 height=10 }
  each player { name }
}
scene game
END
expect_problem 'box covers 5x10 px of map, at 5,0'
