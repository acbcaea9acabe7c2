# Files and arguments that the caller refuses, whatever the command.

check "a bad log is refused by its name and line"
expect_refusal 'package.stet: line 1: ' reverse package.stet

check "a log is refused at a code that isn't listed"
first_crews_bends >$work/first.log
second_crews_bends >$work/second.log
printf 'LL 0\n' >$work/short.txt
expect_refusal "$work/second.log: line 6: this code isn't in the list" \
  --codes $work/short.txt combine $work/first.log $work/second.log 300 1

check "a bad list is refused by its name and line"
printf 'CL 2\ncl 2\n' >$work/twice.txt
expect_refusal "$work/twice.txt: line 2: this code is listed already" \
  --codes $work/twice.txt sections examples/roots.log

check "a folder can't be read as a log or a list"
expect_refusal "can't be read" reverse examples
expect_refusal "examples: can't be read" --codes examples sections examples/roots.log

check "arguments that are missing, extra or out of order exit with 2"
run 2
run 2 --codes
run 2 $codes
run 2 sections examples/roots.log $codes
run 2 sections examples/roots.log 1000 1
run 2 combine examples/from-104.log examples/from-105.log 300 1 20400 1
