#!/bin/sh
# Has the built program, $PROGRAM, save to its list of cleared pairs, by every two of its names.
set -eu
. "$(dirname "$0")/checks.inc"

printf 'puzzle a\n#\npuzzle b\n#\n' > book
echo 'a b' > list
mkdir -p old/older
ln -s list link
ln -s link link_to_link
ln -s "$PWD/list" old/absolute
ln -s . here
ln -s old/older down
ln list hard
contents() { ls -AR && cksum book list link hard; }
touch output summary
before=$(contents)

set -- list ./list "$PWD/list" old/../list .//list link link_to_link old/absolute here/list \
  down/../../list hard
for cleared; do
  for save; do
    code=0
    "$PROGRAM" --from book --cleared "$cleared" --weed --save "$save" > output 2> summary || code=$?
    [ "$(contents)" = "$before" ] || fail "--cleared $cleared --save $save changed a file"
    [ "$code" -eq 2 ] && [ ! -s output ] || fail "--cleared $cleared --save $save wasn't refused"
    grep -e --save summary | grep -qe --cleared || fail "the message doesn't name both options"
  done
done

# These lead nowhere, so they fail as any such --save does.
ln -s loop loop
for save in list/ list/. missing/../list loop; do
  code=0
  "$PROGRAM" --from book --cleared list --save "$save" > output 2> summary || code=$?
  [ "$code" -eq 1 ] && [ "$(cat list)" = 'a b' ] || fail "--save $save exited with $code"
done

# The catalog comes through a pipe, so that the link is made after the options have been checked.
mkfifo pipe
timeout 60 sh -c 'exec > pipe && ln -s list late && cat book' &
code=0
"$PROGRAM" --from pipe --cleared list --save late > output 2> summary || code=$?
wait
[ "$code" -eq 1 ] && [ "$(cat list)" = 'a b' ] || fail "a link made during the run gave $code"
