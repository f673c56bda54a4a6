#!/bin/sh
# Runs the built program, $PROGRAM, on real files and pipes.
set -eu

printf 'title Gate\nlink post: A D\nlink crank: A B\nlink rod: B C\nlink leaf: C D\nfixed post\n' > gate
cp gate original

"$PROGRAM" gate -o gate.svg > report
grep -qx 'It can move: 1 motion is left.' report
cat gate | "$PROGRAM" - -o - | cmp - gate.svg
"$PROGRAM" - < gate | cmp - report

expect_refusal() {
  code=0
  "$PROGRAM" "$@" 2> error || code=$?
  [ "$code" = 2 ]
  grep -q 'would overwrite' error
  cmp gate original
}

ln -s gate shortcut
expect_refusal gate -o shortcut
expect_refusal shortcut -o gate
expect_refusal - -o gate < gate
expect_refusal /dev/stdin -o gate < gate

ln gate twin
expect_refusal gate -o twin

# A copy is another file, so it's replaced like any earlier sheet.
cp gate copy
"$PROGRAM" gate -o copy > /dev/null
cmp copy gate.svg
cmp gate original

# However the list arrives, and whichever of its names -o has, it's kept.
for out in gate ./gate "$PWD/gate" shortcut twin; do
  for command in \
    '"$PROGRAM" gate -o "$1"' \
    '"$PROGRAM" - -o "$1" < gate' \
    '"$PROGRAM" - -o "$1" <> gate' \
    '"$PROGRAM" /dev/fd/3 -o "$1" 3< gate' \
    '{ read -r _; "$PROGRAM" - -o "$1"; } < gate' \
    'cat gate | "$PROGRAM" - -o "$1"' \
    'cat gate | "$PROGRAM" /dev/stdin -o "$1"' \
    'cat gate | "$PROGRAM" /dev/fd/3 -o "$1" 3<&0' \
    'grep -v rod gate | "$PROGRAM" - -o "$1"'
  do
    code=0
    sh -c "$command" sh "$out" > /dev/null 2> error || code=$?
    if ! { [ "$code" = 2 ] && grep -q 'overwrite the list' error && cmp gate original; }; then
      echo "$command wasn't refused for $out"
      exit 1
    fi
  done
done

# Wherever the sheet goes, it arrives alone. Standard output gets the report unless it gets the sheet.
ln -s /dev/stdout screen
for out in - /dev/stdout /dev/fd/1 /dev/fd/3 screen; do
  "$PROGRAM" gate -o "$out" 3>&1 | cmp - gate.svg
  "$PROGRAM" gate -o "$out" > printed 3>&1
  cmp printed gate.svg
  cat gate | "$PROGRAM" - -o "$out" > printed 3>&1
  cmp printed gate.svg
done

for out in /dev/stderr /dev/fd/3; do
  "$PROGRAM" gate -o "$out" 2>&1 3>&1 > printed | cmp - gate.svg
  cmp printed report
  "$PROGRAM" gate -o "$out" 2> saved 3>&2 | cmp - report
  cmp saved gate.svg
done
