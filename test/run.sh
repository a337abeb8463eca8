#!/bin/sh
# Runs the built program, $PROGRAM, on real files. It starts in an empty folder.
set -eu

# Runs the program, saves what it prints in the files stdout and stderr, and checks its exit code.
expect_exit() {
  expected=$1
  shift
  code=0
  "$PROGRAM" "$@" > stdout 2> stderr || code=$?
  if [ "$code" != "$expected" ]; then
    echo "$*: expected exit code $expected, but got $code: $(cat stderr)"
    exit 1
  fi
}

printf '%s\r\n' '[WIF]' '[WEAVING]' 'Shafts=4' '[THREADING]' 1=1 2=2 3=3 4=4 \
  '[LIFTPLAN]' 1=1,3 2=2,4 > 'plain weave.wif'

expect_exit 1 'plain weave.wif' out --shafts 1 --pedals 2
test ! -e out

expect_exit 0 'plain weave.wif' out --shafts 2 --pedals 2
grep -qx Shafts=2 'out/plain weave-fitted.wif'

# Fitting a fitted draft changes nothing.
expect_exit 0 'out/plain weave-fitted.wif' out --shafts 2 --pedals 2
cmp 'out/plain weave-fitted.wif' 'out/plain weave-fitted-fitted.wif'

# The draft isn't overwritten, even when a link leads to where the output would go.
cp 'plain weave.wif' out/sent-fitted.wif
ln -s out/sent-fitted.wif sent.wif
expect_exit 2 sent.wif out --shafts 2 --pedals 2
cmp 'plain weave.wif' out/sent-fitted.wif

# Nor is it removed for being where the sheet would go.
mv out/sent-fitted.wif out/sent-threading.txt
ln -sf out/sent-threading.txt sent.wif
expect_exit 2 sent.wif out --shafts 2 --pedals 2
grep -qx 'loomfit: the output would overwrite sent.wif' stderr
cmp 'plain weave.wif' out/sent-threading.txt
test ! -e out/sent-fitted.wif
