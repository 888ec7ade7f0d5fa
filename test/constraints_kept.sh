#!/bin/sh
# Puts build constraints in each place in a file that's revised. The go command has to put the file
# in the same builds afterward, and a run may be refused only if gofmt would have changed them.
set -e

mkdir original
printf 'module m\n\ngo 1.23\n' > original/go.mod
system=$(go env GOHOSTOS)
code='var _ int\nfunc set(a, b int) { store(a, b) }\nfunc store(a, b int) {'
count=0
for line in '// +build pro' '//+build !pro' '// +build !windows' "// +build $system" \
    '// +build !pro,!lean windows' '//go:build pro && go1.21' '//go:build !pro || lean'; do
  for layout in "%s\n\npackage p\n$code}" "%s\npackage p\n$code}" "package p\n\n%s\n\n$code}" \
      "/* A licence. */\n\n%s\n\npackage p\n$code}" "/* A note. */ %s\n\npackage p\n$code}" \
      "package p\n$code %s\n}" "package p\nconst _ = \`\n%s\n\n\`\n$code}" \
      "//go:build !lean\n\npackage p\n\n%s\n\n$code}" "// +build !pro\n\n%s\npackage p\n$code}" \
      "\357\273\277%s\r\n\r\npackage p\r\n$code}"; do
    for name in b.go "b_$system.go"; do
      count=$((count + 1))
      mkdir original/$count
      echo 'package p' > original/$count/a.go
      printf "$layout\n" "$line" > "original/$count/$name"
    done
  done
done

# Prints a line for each package in each build, which begins with the package's number.
list_builds() {
  for os in "$system" windows plan9; do
    for tags in "" pro lean pro,lean windows; do
      GOOS=$os go list -C "$1" -e -tags "$tags" \
        -f "{{slice .ImportPath 2}} $os $tags {{.GoFiles}} {{.InvalidGoFiles}}" ./...
    done
  done
}

cp -r original formatted
cp -r original revised
gofmt -w formatted
list_builds original > before
list_builds formatted | diff before - | sed -n 's/^> \([0-9]*\) .*/\1/p' | sort -u > endangered

for number in $(seq $count); do
  status=0
  "$PROGRAM" revised/"$number" >> reports 2> errors || status=$?
  if grep -qx "$number" endangered && grep -q "^$number $system  .* b.*\.go\] " before; then
    [ $status = 3 ] || { echo "exit $status for"; cat original/"$number"/b*; exit 1; }
    grep -q 'b[_a-z]*\.go' errors
    diff -r original/"$number" revised/"$number"
  else
    [ $status = 0 ] || { cat errors original/"$number"/b*; exit 1; }
  fi
done

list_builds revised | diff before -
[ "$(wc -l < endangered)" -ge 40 ]
[ "$(grep -c ' removes ' reports)" -ge 40 ]

# A //go:build line also sets its file's version of Go, which decides what this loop prints.
mkdir versioned
cp original/go.mod versioned
for constraint in go1.9 go1.21 go1.22 '!pro,go1.18' 'go1.18 go1.20' '!pro go1.18'; do
  for has_new_line in false true; do
    printf "// +build %s\n\npackage main\n$code println(a) }\n" "$constraint" > versioned/a.go
    echo 'func main() { for i := 0; i < 2; i++ { defer func() { set(i, 0) }() } }' >> versioned/a.go
    if $has_new_line; then gofmt -w versioned; fi
    go run -C versioned . > before 2>&1
    "$PROGRAM" versioned | grep -q ' removes '
    go run -C versioned . 2>&1 | diff before -
  done
done
