# sewer reverse

check "reversing a log twice restores it"
run 0 reverse examples/combined.log
mv $output $work/reversed.log
run 0 reverse $work/reversed.log
expect_output <examples/combined.log

check "a reversed log has the unseen stretch, measured from the other end"
run 0 reverse examples/combined.log
mv $output $work/reversed.log
run 0 sections $work/reversed.log
expect_count 1 '^31.400 38.000 unseen$'

check "with a list, reversing turns each bend around"
first_crews_bends >$work/first.log
run 0 $codes reverse $work/first.log
expect_equal "$(bends)" "10.0 LR, 12.0 LR, "
