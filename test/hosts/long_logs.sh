# Logs far longer than a crew's.

# Prints a log of a pipe that's $1 metres long, with one run that stops at $2. The awk statements in
# $3 print its observations.
long_log() {
  log_between A B "$1" '0 START'
  awk "BEGIN { $3 }"
  echo "$2 STOP"
}

check "200,000 observations all merge with those of their reversal"
long_log 10001 10001 'for (i = 0; i < 100000; i++)
  printf "%.1f RF 03\n%.1f CL S1\n%.1f CL F1\n", i / 10, i / 10, i / 10 + 1' >$work/long.log
run 0 reverse $work/long.log
mv $output $work/reversed.log
run 0 combine $work/reversed.log $work/long.log 300 1
expect_output <$work/reversed.log
run 0 combine $work/reversed.log $work/long.log 300 1 10001000
expect_output <$work/reversed.log

check "one run leaves 200,000 running defects open"
long_log 20001 20000 'for (i = 0; i < 200000; i++) printf "%.1f DS S%d\n", i / 10, i' \
  >$work/open.log
run 0 reverse $work/open.log
expect_count 200000 '^1\.0 *DS S'

check "roots at 200,000 joints make one row"
long_log 200001 200001 'for (i = 1; i <= 200000; i++) print i, "RF"' >$work/row.log
run 0 $codes sections $work/row.log 1000
expect_equal "$(grep defective $output)" "1.000 200000.000 defective 1"

check "a fracture at every other joint makes a worse row, which takes in the roots between"
long_log 200001 200001 'for (i = 1; i <= 200000; i++) {
  print i, "RF"
  if (i % 2 == 0) print i, "FC"
}' >$work/mixed.log
run 0 $codes sections $work/mixed.log 2000
expect_equal "$(grep defective $output | tr '\n' ,)" \
  "1.000 2.000 defective 1,2.000 200000.000 defective 3,"

check "a list of 300,000 codes grades 100,000 open defects, split by as many worse points"
awk 'BEGIN { for (i = 0; i < 100000; i++) printf "A%d 1 B%d\nB%d 1 A%d\nC%d 5\n", i, i, i, i, i }' \
  >$work/many.txt
long_log 10001 10001 'for (i = 0; i < 100000; i++)
  printf "%.1f A%d S%d\n%.2f C%d\n", i / 10, i, i, i / 10 + 0.05, i' >$work/many.log
run 0 --codes $work/many.txt sections $work/many.log
expect_count 100001 'defective 1$'
expect_count 100000 'defective 5$'
run 0 --codes $work/many.txt reverse $work/many.log
expect_count 100000 ' B[0-9]* S'
mv $output $work/reversed.log
run 0 --codes $work/many.txt combine $work/reversed.log $work/many.log 300 1
expect_output <$work/reversed.log
