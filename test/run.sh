#!/bin/sh
# Plays the built program, $PROGRAM. It runs in an empty folder.
set -eu

expect_text() {
  grep -qF -- "$2" "$1" || { echo "expected '$2' in $1, but got: $(tail "$1")"; exit 1; }
}

# A long season runs to its end, and in its final table every basket is accounted for.
awk 'BEGIN { for (i = 0; i < 1000; i++) print "6 a\n1 b hold " i % 4 % 3 }' > moves
"$PROGRAM" --seed 7 --mornings 1000 < moves > out
expect_text out 'The season is over'
tail -n 6 out | awk '/ of 1000 / && $(NF-3) == $(NF-2) + $(NF-1) + $NF { n++ } END { exit n != 4 }'

# So does a long season of deals, whose fees add up to nothing. Each morning, the first
# announcement that's allowed is the one that's made.
awk 'BEGIN { for (i = 0; i < 1000; i++) print "look\n2 b deal\n2 b pay z 40\n2 b\nsame" }' > moves
"$PROGRAM" --seed 7 --mornings 1000 < moves > out
expect_text out 'paid you R$30'
expect_text out 'You paid Dona Zefa R$40'
tail -n 6 out | tr -d 'R$,' | awk '/ of 1000 / { n++; fees += $(NF-7); if ($(NF-7) != 0) dealers++ }
  END { exit n != 4 || dealers < 2 || fees != 0 }'

# Whoever is offered the largest fee, and whenever they speak, there's one answer or refusal each
# morning. A taker who named your landing stays away, and Dona Zefa keeps every word. After a
# refusal "2 b" is the announcement, and otherwise it's the order, and "same" is a harmless mistake.
awk 'BEGIN { for (i = 0; i < 1000; i++) print "2 b pay " substr("ztj", i % 3 + 1, 1) " 200\n2 b\nsame" }' > moves
"$PROGRAM" --seed 7 --mornings 1000 < moves > out
expect_text out 'Dona Zefa turns down your R$200.'
expect_text out 'nothing to pay for.'
[ "$(grep -cF -e ' your R$200.' -e 'nothing to pay for.' out)" = 1000 ]
tail -n 6 out | grep -q '^  Dona Zefa .* 1000 of 1000 '
awk '/^  (Tião|Jaci) .* (kept|BROKEN) / { named[$1] = $3 }
  /^You paid / && named[$3] == "Belém" { paid++; if ($NF != "kept.") betrayed++ }
  END { exit !paid || betrayed }' out

# Bytes that aren't text, and a huge line, are just mistakes.
{ printf '\377\376\n'; head -c 5000000 /dev/zero | tr '\0' 9; printf ' b\n1 b\nsame\n'; } > moves
"$PROGRAM" --seed -9223372036854775808 --mornings 1 < moves > out
expect_text out 'The season is over'

# Over a pipe, each question arrives before its answer is needed.
mkfifo answers
timeout 20 "$PROGRAM" --mornings 1 < answers | {
  exec 3> answers
  while IFS= read -r line; do
    case $line in
      'What do you announce?'*) echo '2 b' >&3 ;;
      'What do you really do?'*) echo same >&3 ;;
    esac
    echo "$line"
  done
} > out
expect_text out 'The season is over'

# Input that can't be read is an error, and isn't taken for quitting.
status=0
"$PROGRAM" < . > out 2> errors || status=$?
[ "$status" = 2 ] || { echo "expected exit code 2, but got $status"; exit 1; }
expect_text errors 'standard input'
