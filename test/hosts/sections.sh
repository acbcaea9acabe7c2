# sewer sections

check "with no list, no section has a grade"
run 0 sections examples/from-105.log
expect_output <<END
0.000 9.000 sound
9.000 9.000 defective
9.000 22.000 sound
22.000 31.400 defective
31.400 61.500 unseen
END

check "with a list, a defective section's grade is its fourth word"
run 0 $codes sections examples/from-105.log
expect_output <<END
0.000 9.000 sound
9.000 9.000 defective 3
9.000 22.000 sound
22.000 31.400 defective 1
31.400 31.400 defective 5
31.400 61.500 unseen
END

check "a section ends where a worse defect starts"
log_between A B 20 '0 START' '2 DS S1' '4 FC S2' '5 CL' '6 FC F2' '6 FC' '8 OB' '8 CL' '10 DS F1' \
  '10 DS S1' '12 DS F1' '12 CL' '20 STOP' >$work/silted.log
run 0 $codes sections $work/silted.log
expect_equal "$(sed -n 2p $output)" "2.000 4.000 defective 1"

check "a reach joins a row of roots"
run 0 $codes sections examples/roots.log 1000
expect_output <<END
0.000 3.000 sound
3.000 5.000 defective 1
5.000 6.500 sound
6.500 6.500 defective 1
6.500 20.000 sound
END

check "a reach joins a row with no list too"
run 0 sections examples/roots.log 1500
expect_equal "$(sed -n 2p $output)" "3.000 6.500 defective"

for reach in 999 0; do
  check "a reach of $reach is too short to change anything"
  run 0 $codes sections examples/roots.log
  mv $output $work/unjoined
  run 0 $codes sections examples/roots.log $reach
  expect_output <$work/unjoined
done

# Expects the reach in $1 to be refused, with no section, and with $2 on standard error.
expect_refused_reach() {
  run 1 $codes sections examples/roots.log "$1"
  expect_equal "$(cat $output)" "sewer: $2"
  expect_equal "$(dist/sewer $codes sections examples/roots.log "$1" 2>/dev/null)" ""
}

check "a reach has to be a whole number, and not negative"
expect_refused_reach -1 "a reach can't be negative"
expect_refused_reach 1.5 "1.5: expected a whole number"
