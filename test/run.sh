#!/bin/sh
# Plays the built program, $PROGRAM. It runs in an empty folder.
set -e

# Prints the lines that learn all of both traders' needs.
listen() {
  for side in seller buyer; do
    printf '%s\n' "$side" tea
    for topic in family milk road herd money trust price price; do printf '%s\n' "$topic" "$topic"; done
  done
}

# Plays a tale with these terms, under several seeds, and expects the best ending each time.
win() {
  for seed in 1 2 3 4 5 6; do
    { echo "$1"; listen; printf '%s\n' "$2" 'offer seller' 'offer buyer' shake; } \
      | "$PROGRAM" --seed "$seed" > out
    grep -q 'They both send their cousins' out || { cat out; exit 1; }
  done
}

win 1 'sell Subax for $550 and 6 goats'
win 2 'sell a camel for $550, I lend 150, Jama vouches, Amina gives Jama a lift'
win 3 'sell a camel on day 30, vouch, lend 4 goats for 30 days, pay 400, pay 500 on day 45, guarantee'
win 4 'sell 2 young camels, Dualeh vouches, lend a milk camel and a goat; '\
'Ifrah lends her pack camel until day 9; I lend 150, pay 600 now and 200 on day 80'

# Every numbered morning is closed by the line that leaving it shows, under another seed.
for number in $(seq 999); do printf 'morning %s\nleave\n\n' "$number"; done \
  | "$PROGRAM" --seed 1 | sed -n '/^You might have written:$/{n;p;}' > lines
awk '{ printf "morning %d\n%s\noffer seller\noffer buyer\nshake\n\n", NR, $0 }' lines \
  | "$PROGRAM" --seed 2 > out
[ "$(grep -c '^They both speak well of you' out)" = 999 ]

# Players keep numbers, so this sum should change only when the mornings are meant to.
[ "$(cksum < lines)" = '750359633 123036' ]

# A line of a million words is answered like any other.
for word in hodan 'goat,' the 1; do
  { echo 1; yes "$word" | head -n 1000000 | tr '\n' ' '; printf 'gives\ntea\n'; } \
    | timeout 30 "$PROGRAM" > out
  grep -q Cardamom out
done

# So is a line of terms in which each word could send the reader back over the rest.
#   long_terms OPENING REPEATED ENDING EXPECTED
# In tale 1, this types OPENING, then REPEATED 300,000 times, then ENDING, and expects the reply to
# contain EXPECTED. It then pours Hodan's tea, to see that the game goes on. So if the line leaves
# her table, ENDING needs a second line that goes back.
long_terms() {
  opening=$1 repeated=$2 ending=$3 expected=$4
  {
    printf '1\n%s ' "$opening"
    yes "$repeated" | head -n 300000 | tr '\n' ' '
    printf '%s\ntea\n' "$ending"
  } | timeout 30 "$PROGRAM" > out
  grep -q Cardamom out && grep -q "$expected" out || { cat out; exit 1; }
}

long_terms 'drop the goats' 'and the camel' ', pay $5' 'pays $5 today'
long_terms 'lend 4 goats' 'for 30 days' 'from day 10' 'through day 39'
long_terms 'lend 4 goats' 'until the' 'day 30' 'through day 30'
long_terms 'pay $5 for' 'the' 'camel' 'gives 1 milk camel'
long_terms 'sell the camel, vouch' 'for the' 'camel' 'would promise 2'
long_terms 'would you take $5' 'for the camel' '' 'Warsame has no camels'
long_terms 'drop the camel' 'that she sells' ', pay $5' 'pays $5 today'
long_terms 'offer' 'a the' "$(printf 'camel to Warsame\nHodan')" 'beside Warsame'
long_terms 'offer $5' 'to Hodan' '' 'pays $5 today'
long_terms 'would you take' 'a' 'lower price' 'twins'
long_terms 'would you take $5' 'and drop your camel' '' 'pays $5 today'
long_terms 'would you take $5 for' 'your' 'camel' 'gives 1 milk camel'
long_terms 'would you take $5' ', and' 'give the camel' 'gives 1 milk camel'
long_terms 'would you trade the camel for' 'the' 'goat' 'gives 1 goat'
long_terms 'offer' 'the goat,' 'the camel for $5' 'twice'
long_terms 'Warsame, give' 'the' "$(printf 'goat\nHodan')" 'gives 1 goat'
long_terms 'sell the camel' 'and the goat' 'for $5' 'twice'
long_terms 'drop the camel' ', drop the camel that she sells' ', pay $5' 'pays $5 today'
long_terms 'sell the' 'the' 'camel for $5' 'gives 1 milk camel'
long_terms 'Warsame, I lend' 'the' "$(printf '$5\nHodan')" 'lend Warsame $5'
long_terms 'pay me $5' 'to me' '' 'fee of $5 today'
long_terms 'my fee' 'is my fee' '$5' 'fee of $5 today'
long_terms 'Hodan, drop my fee' ', Hodan drop my fee' ', pay $5' 'pays $5 today'
long_terms 'Hodan, take $5' 'and drop the goats' 'and pay me $5' 'Hodan pays you a fee'
long_terms 'would you pay me $5' 'and pay me $5' '' 'twice'
long_terms 'sell the camel for $5' ', the goat' 'and a goat' 'twice'
long_terms 'Hodan sells the camel and' 'also' 'will pay me $0' 'gives 1 milk camel'
long_terms 'take $5 and' 'she' 'pays me $5' 'Hodan pays you a fee'
long_terms 'take $5, Hodan' 'to the Warsame' 'pays me $5' 'as it was'
long_terms 'Hodan, take $5' ', drop the goats' 'and sell the camel' 'gives 1 milk camel'
long_terms 'lend the camel' ', the goat' 'and $5' 'twice'
long_terms 'offer Hodan' 'the' 'goat and $5' 'gives 1 goat'
long_terms 'give' 'to the' 'seller a goat and $5' 'gives 1 goat'
long_terms 'give the camel and $5' 'to the' 'seller' 'its own verb'
long_terms 'give a goat' 'for Hodan' '' 'gives 1 goat'
