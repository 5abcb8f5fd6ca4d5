#!/bin/sh
# Runs the built program, $PROGRAM, on real files. It starts in an empty folder.
set -eu

printf 'Volume 1\r\nMills, 1:3, 4\r\n' > v1
"$PROGRAM" v1 -o index
echo 'Mills, 1.1:3-4' | diff - index

# A link to an input is still that input.
ln -s v1 link
code=0
"$PROGRAM" v1 -o link 2> err || code=$?
test "$code" = 2
echo "cumindex: won't overwrite v1" | diff - err

# The example prints the index and the report that README.md shows, and exits with 1 for its broken
# reference.
project=$(dirname "$0")/..
code=0
"$PROGRAM" "$project"/example/19*.txt --preferred "$project/example/preferred.txt" \
  --marks "$project/example/marks.txt" > out 2> err || code=$?
test "$code" = 1
sed -n '/^That prints/,/^The report/s/^    //p' "$project/README.md" > shown
grep . out | diff shown -
grep -qF 'Mills, see also Dams ("Dams" isn'"'"'t a heading)' err
sed -n '/^The report goes/,/^The example exits/s/^    //p' "$project/README.md" > shown
echo 'cumindex: the index leaves out 1 item, as the report says' >> shown
grep . err | sed 's|^  .*/example/|  example/|' | diff shown -

# README.md shows the first of its yearly files too.
sed -n '/^The folder `example`/,/^From the top/s/^    //p' "$project/README.md" > shown
grep . "$project/example/1985.txt" | diff shown -

# So does its index of obituaries.
code=0
"$PROGRAM" "$project"/example/19*.txt -p "$project/example/preferred.txt" \
  -m "$project/example/marks.txt" --only obit > out 2> err || code=$?
test "$code" = 1
sed -n '/^With `--only MARK`/,/^- /s/^    //p' "$project/README.md" | diff - out
grep -qF 'Flour, see Gristmills (left out)' err

# A report that can't be written stops the run, wherever it was going.
printf 'Volume 2\nSmith, 1:2\nSmyth, 1:3\n' > v2
code=0
"$PROGRAM" v2 -o index 2> /dev/full || code=$?
test "$code" = 3
echo 'Mills, 1.1:3-4' | diff - index

# A yearly file is known through a link, or a pipe that gives a list.
for option in '-o link' '-r link' '-p /dev/stdin' '-m /dev/stdin'; do
  code=0
  cat v1 | "$PROGRAM" v2 $option > out 2> err || code=$?
  test "$code" = 2
  grep -q 'begins like a yearly file' err
  printf 'Volume 1\r\nMills, 1:3, 4\r\n' | cmp - v1
done

# A pipe or a device is written without being read, and a list in a pipe is read just once.
mkfifo pipe
timeout 20 cat pipe > piped &
echo 'Water mills = Mills' | timeout 20 "$PROGRAM" v1 -p /dev/stdin -o pipe -r /dev/null
wait $!
grep -qx 'Water mills, 1.1:3-4' piped

# A standard stream may lead to a regular file.
"$PROGRAM" v2 -o /dev/stdout -r /dev/stderr >> piped 2> err
grep -qx 'Water mills, 1.1:3-4' piped
grep -qx 'Smyth, 2.1:3' piped
grep -q 'Smith = Smyth' err
echo 'A log of my own' > log
"$PROGRAM" v2 -o /dev/stdout >> log 2> err
"$PROGRAM" v2 -r /dev/stderr > out 2>> log
test "$(grep -c -e 'of my own' -e 'Smith = Smyth' -e 'Smyth, 2.1:3' log)" = 3
"$PROGRAM" v1 -o /dev/fd/3 3> out
diff index out
echo 'Water mills = Mills' > list
"$PROGRAM" v1 -p /dev/stdin < list > out
grep -qx 'Water mills, 1.1:3-4' out

# A list is kept through a link too.
ln -s list list-link
code=0
"$PROGRAM" v1 -o list-link 2> err || code=$?
test "$code" = 2
echo 'Water mills = Mills' | diff - list
