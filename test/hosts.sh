#!/bin/sh
# Builds the library, and tests it from C++.
set -eu

stet build --lib c sewerlog.stet -o dist/c

compile() {
  c++ -std=c++20 -O2 -Wall -Wextra -Werror -Idist/c "$@" dist/c/libsewerlog.a -pthread
}

# The sanitizers catch a value that the wrapper leaks or frees twice.
sanitize="-fsanitize=address,undefined -fno-sanitize-recover=all"
cc $sanitize -fPIC -c dist/c/sewerlog_rt.c -o dist/sewerlog_rt.o
compile $sanitize hosts/cpp/tests.cpp dist/sewerlog_rt.o -o dist/tests
dist/tests

# One program of three modules, each linked with its own copy of the library.
module="$sanitize -fvisibility=hidden -fPIC hosts/cpp/module.cpp dist/sewerlog_rt.o"
compile $module -DMODULE=in_shared_library -shared -o dist/libshared.so
compile $module -DMODULE=in_plugin -shared -o dist/plugin.so
compile $module -DMODULE=in_executable hosts/cpp/module_tests.cpp dist/libshared.so -ldl \
  -o dist/module_tests
dist/module_tests dist/plugin.so

compile hosts/cpp/sewer.cpp -o dist/sewer

# Runs the caller, and expects the exit code in $1. What it prints goes to dist/output.
run() {
  expected=$1
  shift
  code=0
  dist/sewer "$@" >dist/output 2>&1 || code=$?
  [ "$code" = "$expected" ] || { echo "sewer $*: exited with $code" >&2; exit 1; }
}

run 0 combine examples/from-104.log examples/from-105.log 300 1
diff dist/output examples/combined.log

run 0 reverse examples/combined.log
mv dist/output dist/reversed.log
run 0 reverse dist/reversed.log
diff dist/output examples/combined.log

run 0 sections dist/reversed.log
grep -qx '31.400 38.000 unseen' dist/output

run 0 sections examples/from-105.log
diff dist/output - <<END
0.000 9.000 sound
9.000 9.000 defective
9.000 22.000 sound
22.000 31.400 defective
31.400 61.500 unseen
END

# The two crews' roots are 0.3 m and one hour apart, so both parts of the tolerance have to arrive.
printf 'pipe P\nfrom A\nto B\nlength 20 m\n0 START\n9 RF 03\n12 STOP\n' >dist/a.log
printf 'pipe P\nfrom B\nto A\nlength 20 m\n0 START\n10.7 RF 08\n12 STOP\n' >dist/b.log
roots_within() {
  run 0 combine dist/a.log dist/b.log "$@"
  grep -c RF dist/output
}

[ "$(roots_within 300 1) $(roots_within 299 1) $(roots_within 300 0)" = "1 2 2" ]
[ "$(roots_within 300 1 20000) $(roots_within 299 1 20000) $(roots_within 300 0 20000)" = "1 2 2" ]

# Two blocked crews, who give different lengths. The first never saw where its silt ends.
printf 'pipe P\nfrom A\nto B\nlength 20 m\n0 START\n6 DS S1\n9 STOP\n9 UNSEEN 20\n' >dist/a.log
printf 'pipe P\nfrom B\nto A\nlength 20.1 m\n0 START\n2 FC 03\n8 STOP\n' >dist/b.log
run 0 combine dist/a.log dist/b.log 300 1 20400
diff dist/output - <<END
pipe P
from A
to B
length 20.4 m

0.0     START
6.0     DS S1
9.0     DS F1
9.0     STOP
9.0     UNSEEN 12.4
12.4    START
18.4    FC 09
20.4    STOP
END

run 1 combine dist/a.log dist/b.log 300 1
grep -q 'different lengths' dist/output
run 1 combine dist/a.log dist/b.log 300 1 8999
grep -q 'a camera went farther' dist/output
for length in 0 -1; do
  run 1 combine dist/a.log dist/b.log 300 1 $length
  grep -q 'has to be above 0' dist/output
done
run 1 combine dist/a.log dist/b.log 300 1 20.4
grep -q 'expected a whole number' dist/output
run 2 combine dist/a.log dist/b.log 300 1 20400 1

run 1 combine examples/from-104.log examples/from-104.log 300 1
grep -q 'has to start at the manhole' dist/output
run 1 combine examples/from-104.log examples/from-105.log 0.3 1
grep -q 'expected a whole number' dist/output
run 1 reverse package.stet
grep -q 'package.stet: line 1: ' dist/output
run 1 reverse examples
grep -q "can't be read" dist/output
run 2

# The list reaches each command. A defective section's grade is its fourth word.
codes="--codes examples/codes.txt"
run 0 $codes sections examples/from-105.log
diff dist/output - <<END
0.000 9.000 sound
9.000 9.000 defective 3
9.000 22.000 sound
22.000 31.400 defective 1
31.400 31.400 defective 5
31.400 61.500 unseen
END

printf 'pipe P\nfrom A\nto B\nlength 20 m\n0 START\n8 LL\n10 LL\n12 STOP\n' >dist/a.log
printf 'pipe P\nfrom B\nto A\nlength 20 m\n0 START\n10.1 LR\n12 LL\n14 STOP\n' >dist/b.log
bends() {
  run 0 $codes "$@"
  awk '/ L[LR]$/ { printf "%s %s, ", $1, $2 }' dist/output
}

[ "$(bends reverse dist/a.log)" = "10.0 LR, 12.0 LR, " ]
[ "$(bends combine dist/a.log dist/b.log 300 1)" = "8.0 LL, 8.0 LR, 10.0 LL, " ]
[ "$(bends combine dist/a.log dist/b.log 300 1 20400)" = "8.0 LL, 8.4 LR, 10.0 LL, " ]

printf '%s\n' 'pipe P' 'from A' 'to B' 'length 20 m' '0 START' '2 DS S1' '4 FC S2' '5 CL' '6 FC F2' \
  '6 FC' '8 OB' '8 CL' '10 DS F1' '10 DS S1' '12 DS F1' '12 CL' '20 STOP' >dist/silted.log
run 0 $codes sections dist/silted.log
[ "$(sed -n 2p dist/output)" = "2.000 4.000 defective 1" ]

printf 'LL 0\n' >dist/short.txt
run 1 --codes dist/short.txt combine dist/a.log dist/b.log 300 1
grep -q "dist/b.log: line 6: this code isn't in the list" dist/output
printf 'CL 2\ncl 2\n' >dist/twice.txt
run 1 --codes dist/twice.txt sections dist/a.log
grep -q 'dist/twice.txt: line 2: this code is listed already' dist/output
run 1 --codes examples sections dist/a.log
grep -q "examples: can't be read" dist/output
run 2 --codes
run 2 $codes
run 2 sections dist/a.log $codes

# A reach joins a row of roots, with or without a list.
run 0 $codes sections examples/roots.log 1000
diff dist/output - <<END
0.000 3.000 sound
3.000 5.000 defective 1
5.000 6.500 sound
6.500 6.500 defective 1
6.500 20.000 sound
END

run 0 sections examples/roots.log 1500
[ "$(sed -n 2p dist/output)" = "3.000 6.500 defective" ]

run 0 $codes sections examples/roots.log
mv dist/output dist/unjoined
for reach in 999 0; do
  run 0 $codes sections examples/roots.log $reach
  diff dist/output dist/unjoined
done

# Expects the reach in $1 to be refused, with no section, and with $2 on standard error.
refuses_reach() {
  run 1 $codes sections examples/roots.log "$1"
  [ "$(cat dist/output)" = "sewer: $2" ]
  [ -z "$(dist/sewer $codes sections examples/roots.log "$1" 2>/dev/null)" ]
}

refuses_reach -1 "a reach can't be negative"
refuses_reach 1.5 "1.5: expected a whole number"
run 2 sections examples/roots.log 1000 1

# A log far longer than a crew's, whose 200,000 observations all merge with those of its reversal.
awk 'BEGIN {
  print "pipe P\nfrom A\nto B\nlength 10001 m\n0 START"
  for (i = 0; i < 100000; i++) printf "%.1f RF 03\n%.1f CL S1\n%.1f CL F1\n", i / 10, i / 10, i / 10 + 1
  print "10001 STOP"
}' >dist/long.log
run 0 reverse dist/long.log
mv dist/output dist/reversed.log
run 0 combine dist/reversed.log dist/long.log 300 1
cmp dist/output dist/reversed.log
run 0 combine dist/reversed.log dist/long.log 300 1 10001000
cmp dist/output dist/reversed.log

# One run that leaves 200,000 running defects open.
awk 'BEGIN {
  print "pipe P\nfrom A\nto B\nlength 20001 m\n0 START"
  for (i = 0; i < 200000; i++) printf "%.1f DS S%d\n", i / 10, i
  print "20000 STOP"
}' >dist/open.log
run 0 reverse dist/open.log
[ "$(grep -c '^1\.0 *DS S' dist/output)" = 200000 ]

# Roots at 200,000 joints in a row.
awk 'BEGIN {
  print "pipe P\nfrom A\nto B\nlength 200001 m\n0 START"
  for (i = 1; i <= 200000; i++) printf "%d RF\n", i
  print "200001 STOP"
}' >dist/row.log
run 0 $codes sections dist/row.log 1000
[ "$(grep defective dist/output)" = "1.000 200000.000 defective 1" ]

# A fracture at every other one of them makes a worse row, which takes in the roots between.
awk '{ print } / RF$/ && $1 % 2 == 0 { print $1, "FC" }' dist/row.log >dist/mixed.log
run 0 $codes sections dist/mixed.log 2000
[ "$(grep defective dist/output | tr '\n' ,)" = "1.000 2.000 defective 1,2.000 200000.000 defective 3," ]

# A list of 300,000 codes, and 100,000 open defects that are split by as many worse points.
awk 'BEGIN { for (i = 0; i < 100000; i++) printf "A%d 1 B%d\nB%d 1 A%d\nC%d 5\n", i, i, i, i, i }' \
  >dist/many.txt
awk 'BEGIN {
  print "pipe P\nfrom A\nto B\nlength 10001 m\n0 START"
  for (i = 0; i < 100000; i++) printf "%.1f A%d S%d\n%.2f C%d\n", i / 10, i, i, i / 10 + 0.05, i
  print "10001 STOP"
}' >dist/many.log
run 0 --codes dist/many.txt sections dist/many.log
[ "$(grep -c 'defective 1$' dist/output) $(grep -c 'defective 5$' dist/output)" = "100001 100000" ]
run 0 --codes dist/many.txt reverse dist/many.log
mv dist/output dist/reversed.log
[ "$(grep -c ' B[0-9]* S' dist/reversed.log)" = 100000 ]
run 0 --codes dist/many.txt combine dist/reversed.log dist/many.log 300 1
cmp dist/output dist/reversed.log
