#!/bin/bash
# However the shell hands over a copy of a list, -o replaces only an empty file or an earlier sheet.
# Bash uses a pipe or a temporary file, by the size of the text and the version that it imitates.
set -eu

printf 'link post: A D\nlink crank: A B\nlink rod: B C\nlink leaf: C D\nfixed post\n' > short
{ cat short; seq -f '# remark %g' 10000; } > long
"$PROGRAM" short -o - > sheet
"$PROGRAM" short -o - --seed 2 > earlier_sheet
echo 'Order more steel.' > memo
: > empty

# Runs $command when the file `out` is a copy of $1, and expects exit code $2 and a copy of $3. The
# list is read from the file $4, or by default from $list.
expect_outcome() {
  rm -f out
  [ "$1" = nothing ] || cp "$1" out
  code=0
  BASH_COMPAT=$version bash -c "$command" bash "${4:-$list}" > /dev/null 2> error || code=$?
  if [ "$code" != "$2" ] || ! cmp -s out "$3"; then
    echo "$command (BASH_COMPAT=$version, $list list) over $1: exit $code, but expected $2 and $3"
    exit 1
  fi

  if [ "$code" = 2 ] && ! grep -q 'might overwrite the list' error; then
    echo "$command (BASH_COMPAT=$version, $list list) over $1: refused with $(cat error)"
    exit 1
  fi
}

for version in '' 50; do
  for list in short long; do
    for input in '- 0' '/dev/stdin 0' '/dev/fd/3 3'; do
      for copy in '<<< "$(cat "$1")"' $'<<END\n$(cat "$1")\nEND' '< <(cat "$1")'; do
        command="\"\$PROGRAM\" -o out $input$copy"
        expect_outcome "$list" 2 "$list" out
        expect_outcome "$list" 2 "$list"
        expect_outcome memo 2 memo
        for had in nothing empty earlier_sheet; do expect_outcome "$had" 0 sheet; done
      done

      # With `<`, the list's own file is known, so any other may be replaced.
      command="\"\$PROGRAM\" -o out $input< \"\$1\""
      for had in "$list" memo; do expect_outcome "$had" 0 sheet; done
    done
  done
done
