# sewer combine

check "the two example logs combine"
run 0 combine examples/from-104.log examples/from-105.log 300 1
expect_output <examples/combined.log

# The two crews' roots are 0.3 m and one hour apart.
for length in "" 20000; do
  check "both parts of the tolerance arrive, given ${length:-no length}"
  log_between A B 20 '0 START' '9 RF 03' '12 STOP' >$work/first.log
  log_between B A 20 '0 START' '10.7 RF 08' '12 STOP' >$work/second.log
  run 0 combine $work/first.log $work/second.log 300 1 $length
  expect_count 1 RF
  run 0 combine $work/first.log $work/second.log 299 1 $length
  expect_count 2 RF
  run 0 combine $work/first.log $work/second.log 300 0 $length
  expect_count 2 RF
done

check "with a list, bends are compared once the second log is turned around"
first_crews_bends >$work/first.log
second_crews_bends >$work/second.log
run 0 $codes combine $work/first.log $work/second.log 300 1
expect_equal "$(bends)" "8.0 LL, 8.0 LR, 10.0 LL, "
run 0 $codes combine $work/first.log $work/second.log 300 1 20400
expect_equal "$(bends)" "8.0 LL, 8.4 LR, 10.0 LL, "

# Two blocked crews, who give different lengths. The first never saw where its silt ends.
write_blocked_logs() {
  log_between A B 20 '0 START' '6 DS S1' '9 STOP' '9 UNSEEN 20' >$work/first.log
  log_between B A 20.1 '0 START' '2 FC 03' '8 STOP' >$work/second.log
}

check "a length that's given replaces both logs' own"
write_blocked_logs
run 0 combine $work/first.log $work/second.log 300 1 20400
expect_output <<END
pipe P
from A
to B
length 20.4 m

0.0     START
6.0     DS S1
9.0     DS F1
9.0     STOP
9.0     UNSEEN 12.4
12.4    START
18.4    FC 09
20.4    STOP
END

check "logs of different lengths are refused, unless a good length is given"
write_blocked_logs
expect_refusal 'different lengths' combine $work/first.log $work/second.log 300 1
expect_refusal 'a camera went farther' combine $work/first.log $work/second.log 300 1 8999
expect_refusal 'has to be above 0' combine $work/first.log $work/second.log 300 1 0
expect_refusal 'has to be above 0' combine $work/first.log $work/second.log 300 1 -1
expect_refusal 'expected a whole number' combine $work/first.log $work/second.log 300 1 20.4

check "two logs from the same end are refused"
expect_refusal 'has to start at the manhole' \
  combine examples/from-104.log examples/from-104.log 300 1

check "a tolerance has to be a whole number"
expect_refusal 'expected a whole number' combine examples/from-104.log examples/from-105.log 0.3 1
