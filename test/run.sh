#!/bin/sh
# Tests the output and exit codes of the built program, $PROGRAM. It runs in an empty folder.
set -eu

# Runs a command, saves what it prints in the files out and err, and checks its exit code.
expect_exit() {
  expected_code=$1
  shift
  code=0
  "$@" > out 2> err || code=$?
  if [ "$code" != "$expected_code" ]; then
    echo "$*: expected exit code $expected_code, but got $code: $(cat err)"
    exit 1
  fi
}

expect_text() {
  grep -qF -- "$2" "$1" || { echo "expected '$2' in $1, but got: $(cat "$1")"; exit 1; }
}

expect_exit 0 "$PROGRAM" --fruit 1000 --fruit-brix 9.5 --target-brix 65 --batch 1500 --min-fruit 45
expect_text out 'Sugar to add        880 g'
expect_text out 'Water to boil off   380 g'

expect_exit 1 "$PROGRAM" --fruit 1000 --fruit-brix 9.5 --target-brix 65 --batch 2500 --min-fruit 45
expect_text err 'too little fruit'

expect_exit 2 "$PROGRAM"
expect_text err '--fruit is needed'

expect_exit 2 "$PROGRAM" --batch=1500 --fruit 1000 --fruit-brix 9.5 --target-brix 65 --batch 1500 \
  --min-fruit 45
cmp /dev/null out
expect_text err '--batch was given twice'

expect_exit 0 "$PROGRAM" --help
expect_text out '--min-fruit GRAMS'

# A recipe that couldn't be written mustn't pass for a success or a rejection.
expect_exit 101 sh -c '"$@" > /dev/full' sh \
  "$PROGRAM" --fruit 1000 --fruit-brix 9.5 --target-brix 65 --batch 1500 --min-fruit 45
expect_text err "couldn't write"

# Figures have no limit of their own, so try them at about the longest argument that Linux allows.
zeros=$(printf '%065000d' 0)
expect_exit 0 "$PROGRAM" --fruit "1000$zeros.${zeros}1" --fruit-brix "10.$zeros${zeros}1" \
  --target-brix "65.$zeros${zeros}1" --batch "1500$zeros.${zeros}1" --min-fruit "45.$zeros${zeros}1"
sed "s/  */ /g" out | head -n 4 > weights
printf '%s g\n' "Fruit 1000$zeros" "Sugar to add 875$zeros" "Water to boil off 375$zeros" \
  "Finished batch 1500$zeros" | cmp - weights
expect_text out 'Actual Brix        65.00 '

# A reason that long has to arrive whole, since its last digit may be all that's wrong.
minimum="45.$zeros${zeros}1"
expect_exit 1 "$PROGRAM" --fruit 450 --fruit-brix 10 --target-brix 65 --batch 1000 \
  --min-fruit "$minimum"
cmp /dev/null out
printf '%s %s %s\n' 'jam: rejected: there would be too little fruit: 450 g in a 1000 g batch is' \
  "45.$zeros${zeros}0 g per 100 g, and the minimum is $minimum;" \
  'whole-gram batches from 70 g to 999 g would work' | cmp - err

# Fruit that misses half a gram by its last digit still rounds to none.
expect_exit 1 "$PROGRAM" --fruit "0.4$(echo "$zeros$zeros" | tr 0 9)" --fruit-brix 10 \
  --target-brix 99 --batch 10 --min-fruit 0
cmp /dev/null out
echo 'jam: rejected: once rounded to whole grams, there would be no fruit;' \
  'no whole-gram batch would work' | cmp - err

# A reason can quote four such figures.
fruit="1.$zeros${zeros}1"
batch="100.$zeros${zeros}1"
expect_exit 1 "$PROGRAM" --fruit "$fruit" --fruit-brix 10 --target-brix 65 --batch "$batch" \
  --min-fruit "$minimum"
printf '%s %s %s\n' "jam: rejected: there would be too little fruit: $fruit g in a $batch g batch" \
  "is 1.$zeros${zeros}0 g per 100 g, and the minimum is $minimum;" \
  'whole-gram batches from 2 g to 2 g would work' | cmp - err

# The largest batch can have twice the digits of any figure, and still has to be found in seconds.
long="$zeros$zeros"
nines=$(echo "$long" | tr 0 9)
largest="90$long$long"
expect_exit 0 timeout 10 "$PROGRAM" --fruit "1$long" --fruit-brix "10.$long" \
  --target-brix "99.$nines" --batch max --min-fruit "0.$long" --jar "1$zeros.$zeros"
sed "s/  */ /g" out | sed -n '4p;8,$p' > sizes
printf '%s\n' "Finished batch $largest g" "Jars 90$long$zeros of 1$zeros g, and 0 g over" \
  'Limited by the water in the fruit' | cmp - sizes

# So can the batches that a rejection offers. Both ends are exact to the gram.
expect_exit 1 timeout 10 "$PROGRAM" --fruit "1$long" --fruit-brix "10.$long" \
  --target-brix "99.$nines" --batch "0.${long}1" --min-fruit "0.$long"
sed 's/.*; //' err > ending
printf '%s\n' "whole-gram batches from 1${long#00}1 g to $largest g would work" | cmp - ending

# A sugar limit can be as long, and still counts to the gram.
with_sugar_limit() {
  timeout 10 "$PROGRAM" --fruit "1$long" --fruit-brix "0.$long" --target-brix "50.$long" \
    --min-fruit "0.$long" --sugar-limit "$@"
}

expect_exit 0 with_sugar_limit "$nines" --batch max
sed "s/  */ /g" out | sed -n '2p;4p;8,$p' > sizes
printf '%s\n' "Sugar to add $nines g" "Finished batch 1${nines%9}8 g" \
  'Limited by the sugar limit' | cmp - sizes

expect_exit 1 with_sugar_limit "$nines" --batch "1$nines"
cmp /dev/null out
printf '%s %s\n' "jam: rejected: it would need 1$long g of sugar, and the limit is $nines g;" \
  "whole-gram batches from 1 g to 1${nines%9}8 g would work" | cmp - err

# Its decimal places are all read, and none is shown.
expect_exit 1 with_sugar_limit "5.$long" --batch 11
echo 'jam: rejected: it would need 6 g of sugar, and the limit is 5 g;' \
  'whole-gram batches from 1 g to 10 g would work' | cmp - err

expect_exit 2 with_sugar_limit "5.${long}1" --batch 10
expect_text err '--sugar-limit: has to be a whole number, 0 or more'

# The warning goes by every digit of the target. Both recipes are shown at 64.00 Brix.
expect_exit 0 "$PROGRAM" --fruit 10 --fruit-brix 10 --target-brix "65.${long}0" --batch 25 \
  --min-fruit 35
tail -n 1 out > last
expect_text last 'Fruit content'
expect_exit 0 "$PROGRAM" --fruit 10 --fruit-brix 10 --target-brix "65.${long}1" --batch 25 \
  --min-fruit 35
tail -n 1 out > last
expect_text last 'more than 1 Brix off target'

# All three limits can stop the very same gram.
expect_exit 0 timeout 10 "$PROGRAM" --fruit "1$long" --fruit-brix "0.$long" \
  --target-brix "50.$long" --batch max --min-fruit "50.$long" --sugar-limit "1$long"
tail -n 1 out > last
expect_text last 'the fruit minimum, the water in the fruit and the sugar limit'

# A rejected max has the longest message of all, since it quotes a batch with twice the digits.
weight="1$long$long"
expect_exit 1 timeout 10 "$PROGRAM" --fruit "1$long" --fruit-brix "0.1$long" \
  --target-brix "0.${long}1" --batch max --min-fruit "45.$long" --jar "1$long"
printf '%s %s %s\n' "jam: rejected: there is no largest batch; at $weight g, there would be" \
  "too little fruit: 1$long g in a $weight g batch is 0.${long#000}100 g per 100 g," \
  "and the minimum is 45.$long; no whole-gram batch would work" | cmp - err
