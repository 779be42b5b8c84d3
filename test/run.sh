#!/bin/sh
# Checks the built program's exit codes.
set -eu

expect_exit() {
  expected_code=$1
  shift
  code=0
  "$@" > out 2> err || code=$?
  if [ "$code" != "$expected_code" ]; then
    echo "$*: expected exit code $expected_code, but got $code: $(cat err)"
    exit 1
  fi
}

cat > in <<'END'
{"snapshot":{"meta":{"node_fields":["type","name","id","self_size","edge_count"],
"node_types":[["synthetic","object"]],"edge_fields":["type","name_or_index","to_node"],
"edge_types":[["element"]]},"node_count":2,"edge_count":1},
"nodes":[0,0,1,0,1,1,0,3,8,0],"edges":[0,1,5],"strings":[""]}
END
cp in original
ln -s in link

expect_exit 0 "$PROGRAM" in @3 -o small
expect_exit 0 "$PROGRAM" - @3 -o piped < in
cmp small piped
expect_exit 0 "$PROGRAM" --help
expect_exit 1 "$PROGRAM" in @4 -o small
expect_exit 2 "$PROGRAM" missing @3 -o small

# A snapshot may come through a pipe, as from zcat.
cat in | "$PROGRAM" - @3 -o piped > /dev/null
cmp small piped
mkfifo fifo
timeout 20 sh -c 'cat in > fifo' &
expect_exit 0 "$PROGRAM" fifo @3 -o from_fifo
cmp small from_fifo

# However the original arrives and whatever --out calls it, it's left as it was.
ln in hard_link
gzip -c in > packed
cp packed original_packed
for out in in ./in link hard_link; do
  for command in '"$0" in' '"$0" link' '"$0" - < in' '"$0" - <> in' '"$0" /dev/stdin < in' \
    'cat in | "$0" -' 'cat in | "$0" /dev/stdin' 'timeout 20 sh -c "cat in > fifo" & "$0" fifo'; do
    expect_exit 2 sh -c "$command @3 -o $out" "$PROGRAM"
    cmp "$out" original
  done
done
expect_exit 2 sh -c 'gzip -dc packed | "$0" - @3 -o packed' "$PROGRAM"
cmp packed original_packed
expect_exit 2 sh -c '"$0" in @3 -o new >> in' "$PROGRAM"
cmp in original
test ! -e new

# Public words may come through a pipe, but never from the original or from --out, by any name. The
# escape keeps this original from being known by what it holds.
echo Pool > words
ln -s words words_link
ln words words_hard_link
{ printf ' '; sed 's/node_fields/node\\u005ffields/' in; } > spaced
ln -s spaced spaced_link
mkdir folder
expect_exit 0 sh -c 'cat words | "$0" in @3 -o small --public /dev/stdin --public words' "$PROGRAM"
expect_exit 0 sh -c 'cat in | "$0" - @3 -o small --public words' "$PROGRAM"

expect_refused() {
  expect_exit 2 timeout 20 sh -c "$2 --public words --public $1" "$PROGRAM"
  grep -q -- "$1" err
  test ! -e new
}

expect_refused folder '"$0" in @3 -o new'
expect_refused spaced_link '"$0" spaced @3 -o new'
expect_refused spaced '"$0" - @3 -o new < spaced'
expect_refused spaced '"$0" - @3 -o new <> spaced'
expect_refused /dev/stdin 'cat spaced | "$0" - @3 -o new'
expect_refused fifo '"$0" fifo @3 -o new'
expect_refused fifo '"$0" in @3 -o fifo'
expect_refused words '"$0" in @3 -o words_link'
expect_refused words '"$0" in @3 -o words_hard_link'
test "$(cat words)" = Pool
