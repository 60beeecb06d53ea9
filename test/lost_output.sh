#!/bin/sh
# Whichever stream can't be written, the command mustn't exit as if she'd been told everything.
if [ ! -w /dev/full ]; then
  echo "there is no /dev/full" > "$SKIP_FILE"
  exit 0
fi

printf 'Time zone: UTC\nClient: Acme\nRate: 300\n' > terms
printf 'Date: 2027-01-04\n9 AM to 10 AM; Acme; Merger; work; drafting\n' > clean
{ cat clean; echo '1 PM onward; Acme; Merger; work; reading'; } > doubtful

expect_exit() {
  [ "$1" = "$2" ] || { echo "$3: exited with $2, and not $1"; exit 1; }
}

"$PROGRAM" terms doubtful > /dev/full 2> err
expect_exit 3 $? "the spoken bill was lost"
"$PROGRAM" --csv terms doubtful > /dev/full 2> err
expect_exit 3 $? "the CSV was lost"
"$PROGRAM" --csv terms doubtful > out 2> /dev/full
expect_exit 3 $? "what to check was lost"
"$PROGRAM" --statement --client Acme --from 2027-01-01 --to 2027-01-31 terms doubtful > out 2> /dev/full
expect_exit 3 $? "what to check before sending a statement was lost"
"$PROGRAM" --csv terms clean > out 2> /dev/full
expect_exit 0 $? "there was nothing to check"
