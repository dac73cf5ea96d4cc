#!/bin/sh
# Tests the output and exit codes of the built program, $PROGRAM. It runs in an empty folder.
set -eu

# Runs a command, saves what it prints in the files out and err, and checks its exit code.
expect_exit() {
  expected_code=$1
  shift
  code=0
  "$@" > out 2> err || code=$?
  if [ "$code" != "$expected_code" ]; then
    echo "$*: expected exit code $expected_code, but got $code: $(cat err)"
    exit 1
  fi
}

expect_text() {
  grep -qF -- "$2" "$1" || { echo "expected '$2' in $1, but got: $(cat "$1")"; exit 1; }
}

printf '0 0\n1023 1023\n' > line.txt
expect_exit 0 "$PROGRAM" line.txt line.hex
expect_text line.hex '63FE 63FE'

# The measurements are never overwritten, however they reach the program.
cp line.txt c
ln c hard-link
ln -s c soft-link
expect_kept() {
  expect_exit 2 sh -c "$2"
  expect_text err "$1"
  cmp c line.txt
  cmp hard-link line.txt
}

own='the registers would overwrite the curve'
other="isn't a register file, so it won't be replaced"
expect_kept "$own" '"$PROGRAM" soft-link hard-link'
expect_kept "$own" '"$PROGRAM" /dev/stdin c < c'
expect_kept "$other" '"$PROGRAM" - c < c'
expect_kept "$other" '"$PROGRAM" - c <> c'
expect_kept "$other" '"$PROGRAM" - hard-link < c'
expect_kept "$other" '"$PROGRAM" - soft-link < c'
expect_kept "$other" '"$PROGRAM" - /dev/stdin < c'
expect_kept "$other" 'cat c | "$PROGRAM" - c'
expect_kept "$other" 'cat c | "$PROGRAM" /dev/stdin c'
expect_kept "c $other" '"$PROGRAM" line.txt c'
expect_kept "soft-link $other" '"$PROGRAM" line.txt soft-link'
expect_kept "/dev/stdout $other" '"$PROGRAM" line.txt /dev/stdout >> c'

# That goes for a file that's changed on its way, too. Bash puts a long here-string in a file.
{ echo level,code; cat line.txt; yes '# a comment' | head -n 20000; } > export.csv
for command in \
  'tail -n +2 csv | "$PROGRAM" - csv' \
  '"$PROGRAM" <(tail -n +2 csv) csv' \
  '{ read -r header; "$PROGRAM" - csv; } < csv' \
  '"$PROGRAM" - csv <<< "$(tail -n +2 csv)"'
do
  cp export.csv csv
  expect_exit 2 bash -c "$command"
  cmp csv export.csv
done

# A file that fills during the run is kept too. Here it's empty until the report goes into it.
expect_exit 2 sh -c '"$PROGRAM" line.txt report > report'
expect_text err "report $other"
expect_text report 'Every level'

# Earlier registers are still replaced.
for command in '"$PROGRAM" c out.hex' '"$PROGRAM" - out.hex < c' 'cat c | "$PROGRAM" - out.hex'; do
  sed 's/0/1/' line.hex > out.hex
  expect_exit 0 sh -c "$command"
  cmp out.hex line.hex
done

# A fall of exactly 10 and a white of exactly 512 are allowed. The sum stands for the whole report.
printf '0 0\n900 522\n1023 512\n' > limits.txt
printf '%s\n' \
  '0000 0000' '5440 5440' '5840 5840' '5A60 5A60' '5C40 5C40' '5D50 5D50' '5E60 5E60' '5F70 5F70' \
  '6040 6040' '60C8 60C8' '6150 6150' '61D8 61D8' '6260 6260' '62EA 62EA' '6374 6374' '63FE 63FE' \
  > old.hex
expect_exit 0 "$PROGRAM" limits.txt old.hex
expect_text out 'span 13 (levels 825-899) is off by 0.260 at level 897'
sha256sum out > sum
expect_text sum 539396e729e96a75c3f6e156b2fb04d653bc20dd7445a25d8b513c7adfcada90
printf '%s\n' \
  '0000 0000' '5420 50C9' '57D0 5488' '59B0 5699' '5BD0 5888' '5CDC 59A3' '5DDC 5ACC' '5ED0 5BE7' \
  '5FD0 5C88' '604C 5CFC' '60B0 5D70' '6146 5E1E' '61DC 5ECC' '6272 5F7A' '6308 6014' '63FE 6000' \
  | cmp - old.hex

# If only white misses, it's all that has to be measured again. This search is too slow to simulate.
printf '0 0\n1022 1022\n1023 1021.8\n1023 1024\n' > white.txt
miss='span 14 (levels 1022-1023) is off by 1.200 at level 1023'
expect_exit 1 "$PROGRAM" - white.hex < white.txt
test "$(cat err)" = "gamma-knots: no registers were written: $miss"
test "$(tail -n 2 out)" = "Not every level is within one code. Measure these spans again:
  $miss"
test ! -e white.hex

# A device can be given the registers.
expect_exit 0 "$PROGRAM" line.txt /dev/null
expect_exit 0 "$PROGRAM" line.txt /dev/stdout
tail -n 16 out | cmp - line.hex

# The last gamma is used, and its registers follow the report.
printf '0 0.1\n256 5.2\n512 24.9\n768 62.5\n1023 120.1\n' > brightness.txt
expect_exit 0 "$PROGRAM" --gamma 3 --gamma 2.2 brightness.txt /dev/stdout
sha256sum out > sum
expect_text sum bb3ed60cdf0b73ec8bd411163141a5757a8846fe0cdd172852709b6ca2b04585

expect_exit 2 "$PROGRAM" missing out.hex
expect_text err 'no such file or folder'

# Registers aren't written without their report.
if [ -w /dev/full ]; then
  expect_exit 3 sh -c '"$PROGRAM" line.txt unseen.hex > /dev/full'
  expect_text err "can't print the report"
  test ! -e unseen.hex
fi

# This curve has few candidates, so its search is quick.
printf '0 1023\n1023 1023\n' > flat.txt
expect_exit 0 "$PROGRAM" flat.txt flat.hex

# The old registers are backed up, however the two files are named.
ln -s last.hex last-link
for command in \
  '"$PROGRAM" --backup last.hex flat.txt panel.hex' \
  '"$PROGRAM" --backup last-link flat.txt panel.hex' \
  '"$PROGRAM" --backup c --backup last.hex flat.txt panel.hex' \
  '"$PROGRAM" --backup last.hex flat.txt /dev/fd/3 3<> panel.hex' \
  '"$PROGRAM" --backup last.hex flat.txt /dev/stderr 2<> panel.hex'
do
  rm -f last.hex
  cp old.hex panel.hex
  expect_exit 0 sh -c "$command"
  cmp last.hex old.hex
  cmp panel.hex flat.hex
done

# They're not replaced if their copy would go astray, or would destroy something.
mkfifo pipe
ln -s loop loop
for file in soft-link hard-link pipe loop . c/x /dev/null /dev/stdout /dev/stderr /dev/fd/3; do
  cp old.hex panel.hex
  expect_exit 3 "$PROGRAM" --backup "$file" flat.txt panel.hex 3> empty
  expect_text err "can't write the backup"
  expect_text out 'Every level'
  cmp panel.hex old.hex
  cmp c line.txt
  test ! -s empty

  # That doesn't matter if there's nothing to copy.
  rm panel.hex
  expect_exit 0 "$PROGRAM" --backup "$file" flat.txt panel.hex 3> empty
done

# The same registers aren't saved again, so a write that's cut off can't lose them.
rm -f last.hex
cp line.hex panel.hex
expect_exit 0 sh -c \
  'prlimit --fsize=100 "$PROGRAM" --backup last.hex line.txt /dev/fd/3 3<> panel.hex > /dev/null'
cmp panel.hex line.hex
test ! -e last.hex

# Runs a command that's bound by files' modes, as an ordinary user is.
unprivileged() {
  if [ "$(id -u)" = 0 ]; then
    setpriv --inh-caps=-dac_override --bounding-set=-dac_override "$@"
  else
    "$@"
  fi
}

# Registers that are read-only don't cost the backup, however they're named.
cp old.hex protected.hex
chmod 444 protected.hex
ln -s protected.hex protected-link
if unprivileged test ! -w protected.hex; then
  for name in protected.hex protected-link /dev/fd/3; do
    expect_exit 3 unprivileged "$PROGRAM" flat.txt "$name" 3< protected.hex
    expect_text err 'access is denied'
    mv err plain-err

    cp line.hex last.hex
    expect_exit 3 unprivileged "$PROGRAM" --backup last.hex flat.txt "$name" 3< protected.hex
    expect_text out 'Every level'
    cmp err plain-err
    cmp last.hex line.hex
    cmp protected.hex old.hex
  done
fi

# The backup can't be the register file, by any name.
cp old.hex panel.hex
ln panel.hex panel-hard
ln -s panel.hex panel-soft
for names in 'panel-hard panel.hex' 'panel-soft panel.hex' 'panel.hex panel-soft' \
  "$PWD/panel.hex panel.hex" '/dev/fd/3 panel.hex'
do
  expect_exit 2 "$PROGRAM" --backup "${names% *}" flat.txt "${names##* }" 3< panel.hex
  expect_text err 'the backup would be the register file'
  test ! -s out
  cmp panel.hex old.hex
done

expect_exit 0 "$PROGRAM" --help
expect_text out usage
