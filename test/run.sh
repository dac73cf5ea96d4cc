#!/bin/sh
# Tests the output and exit codes of the built program, $PROGRAM, where a simulated machine can't.
# Each test is a function that's listed at the end, and runs in a new folder with just the fixtures.
set -eu

# Runs a command, saves what it prints in the files out and err, and checks its exit code.
expect_exit() {
  expected_code=$1
  shift
  code=0
  "$@" > out 2> err || code=$?
  if [ "$code" != "$expected_code" ]; then
    echo "$*: expected exit code $expected_code, but got $code: $(cat err)"
    exit 1
  fi
}

expect_text() {
  grep -qF -- "$2" "$1" || { echo "expected '$2' in $1, but got: $(cat "$1")"; exit 1; }
}

# Checks a whole file by its sum.
expect_sum() {
  sha256sum "$1" > sum
  expect_text sum "$2"
}

# Runs a command that's bound by files' modes, as an ordinary user is.
unprivileged() {
  if [ "$(id -u)" = 0 ]; then
    setpriv --inh-caps=-dac_override --bounding-set=-dac_override "$@"
  else
    "$@"
  fi
}

# Runs a shell command that has to be turned away with this message, and leave the curve in c.
expect_kept() {
  expect_exit 2 sh -c "$2"
  expect_text err "$1"
  cmp c line.txt
  cmp hard-link line.txt
}

own='the registers would overwrite the curve'
other="isn't a register file, so it won't be replaced"

make_fixtures() {
  printf '0 0\n1023 1023\n' > line.txt
  expect_exit 0 "$PROGRAM" line.txt line.hex
  expect_text line.hex '63FE 63FE'

  # This curve has few candidates, so its search is quick.
  printf '0 1023\n1023 1023\n' > flat.txt
  expect_exit 0 "$PROGRAM" flat.txt flat.hex

  # These are the registers of a third curve, the one in curve_at_both_limits_is_fitted.
  printf '%s %s\n' \
    0000 0000  5420 50C9  57D0 5488  59B0 5699  5BD0 5888  5CDC 59A3  5DDC 5ACC  5ED0 5BE7 \
    5FD0 5C88  604C 5CFC  60B0 5D70  6146 5E1E  61DC 5ECC  6272 5F7A  6308 6014  63FE 6000 \
    > old.hex

  rm out err
}

# Copies line.txt to c, and gives that two more names.
make_linked_curve() {
  cp line.txt c
  ln c hard-link
  ln -s c soft-link
}

# ---- Arguments and fitting ----

help_is_printed() {
  expect_exit 0 "$PROGRAM" --help
  expect_text out usage
}

missing_curve_is_bad_input() {
  expect_exit 2 "$PROGRAM" missing out.hex
  expect_text err 'no such file or folder'
}

# A fall of exactly 10 and a white of exactly 512 are allowed.
curve_at_both_limits_is_fitted() {
  printf '0 0\n900 522\n1023 512\n' > limits.txt
  cp line.hex out.hex
  expect_exit 0 "$PROGRAM" limits.txt out.hex
  expect_text out 'span 13 (levels 825-899) is off by 0.260 at level 897'
  expect_sum out 539396e729e96a75c3f6e156b2fb04d653bc20dd7445a25d8b513c7adfcada90
  cmp out.hex old.hex
}

# This search is too slow to simulate.
bad_white_is_all_that_has_to_be_measured_again() {
  printf '0 0\n1022 1022\n1023 1021.8\n1023 1024\n' > white.txt
  miss='span 14 (levels 1022-1023) is off by 1.200 at level 1023'
  expect_exit 1 "$PROGRAM" - white.hex < white.txt
  test "$(cat err)" = "gamma-knots: no registers were written: $miss"
  printf '%s\n' 'Not every level is within one code. Measure these spans again:' "  $miss" > ending
  tail -n 2 out | cmp - ending
  test ! -e white.hex
}

# The sum is of the report and then the registers.
last_gamma_is_used() {
  printf '0 0.1\n256 5.2\n512 24.9\n768 62.5\n1023 120.1\n' > brightness.txt
  expect_exit 0 "$PROGRAM" --gamma 3 --gamma 2.2 brightness.txt /dev/stdout
  expect_sum out bb3ed60cdf0b73ec8bd411163141a5757a8846fe0cdd172852709b6ca2b04585
}

# ---- The register file ----

measurements_are_kept_however_they_arrive() {
  make_linked_curve
  expect_kept "$own" '"$PROGRAM" soft-link hard-link'
  expect_kept "$own" '"$PROGRAM" /dev/stdin c < c'
  expect_kept "$other" '"$PROGRAM" - c < c'
  expect_kept "$other" '"$PROGRAM" - c <> c'
  expect_kept "$other" '"$PROGRAM" - hard-link < c'
  expect_kept "$other" '"$PROGRAM" - soft-link < c'
  expect_kept "$other" '"$PROGRAM" - /dev/stdin < c'
  expect_kept "$other" 'cat c | "$PROGRAM" - c'
  expect_kept "$other" 'cat c | "$PROGRAM" /dev/stdin c'
  expect_kept "c $other" '"$PROGRAM" line.txt c'
  expect_kept "soft-link $other" '"$PROGRAM" line.txt soft-link'
  expect_kept "/dev/stdout $other" '"$PROGRAM" line.txt /dev/stdout >> c'
}

# Bash puts a long here-string in a file.
measurements_are_kept_if_changed_on_their_way() {
  { echo level,code; cat line.txt; yes '# a comment' | head -n 20000; } > export.csv
  for command in \
    'tail -n +2 csv | "$PROGRAM" - csv' \
    '"$PROGRAM" <(tail -n +2 csv) csv' \
    '{ read -r header; "$PROGRAM" - csv; } < csv' \
    '"$PROGRAM" - csv <<< "$(tail -n +2 csv)"'
  do
    cp export.csv csv
    expect_exit 2 bash -c "$command"
    cmp csv export.csv
  done
}

# Here it's empty until the report goes into it.
file_that_fills_during_the_run_is_kept() {
  expect_exit 2 sh -c '"$PROGRAM" line.txt report > report'
  expect_text err "report $other"
  expect_text report 'Every level'
}

earlier_registers_are_replaced() {
  for command in \
    '"$PROGRAM" line.txt out.hex' \
    '"$PROGRAM" - out.hex < line.txt' \
    'cat line.txt | "$PROGRAM" - out.hex'
  do
    sed 's/0/1/' line.hex > out.hex
    expect_exit 0 sh -c "$command"
    cmp out.hex line.hex
  done
}

device_can_be_given_the_registers() {
  expect_exit 0 "$PROGRAM" line.txt /dev/null
  expect_exit 0 "$PROGRAM" line.txt /dev/stdout
  tail -n 16 out | cmp - line.hex
}

registers_are_not_written_without_their_report() {
  if [ -w /dev/full ]; then
    expect_exit 3 sh -c '"$PROGRAM" line.txt unseen.hex > /dev/full'
    expect_text err "can't print the report"
    test ! -e unseen.hex
  fi
}

# ---- The backup ----

backup_is_made_however_the_files_are_named() {
  cp line.txt c
  ln -s last.hex last-link
  for command in \
    '"$PROGRAM" --backup last.hex flat.txt panel.hex' \
    '"$PROGRAM" --backup last-link flat.txt panel.hex' \
    '"$PROGRAM" --backup c --backup last.hex flat.txt panel.hex' \
    '"$PROGRAM" --backup last.hex flat.txt /dev/fd/3 3<> panel.hex' \
    '"$PROGRAM" --backup last.hex flat.txt /dev/stderr 2<> panel.hex'
  do
    rm -f last.hex
    cp old.hex panel.hex
    expect_exit 0 sh -c "$command"
    cmp last.hex old.hex
    cmp panel.hex flat.hex
  done
}

registers_stay_if_their_copy_would_go_astray_or_destroy_something() {
  make_linked_curve
  mkfifo pipe
  ln -s loop loop
  for file in soft-link hard-link pipe loop . c/x /dev/null /dev/stdout /dev/stderr /dev/fd/3; do
    cp old.hex panel.hex
    expect_exit 3 "$PROGRAM" --backup "$file" flat.txt panel.hex 3> empty
    expect_text err "can't write the backup"
    expect_text out 'Every level'
    cmp panel.hex old.hex
    cmp c line.txt
    test ! -s empty

    # That doesn't matter if there's nothing to copy.
    rm panel.hex
    expect_exit 0 "$PROGRAM" --backup "$file" flat.txt panel.hex 3> empty
  done
}

# So a write that's cut off can't lose them.
same_registers_are_not_saved_again() {
  cp line.hex panel.hex
  expect_exit 0 sh -c \
    'prlimit --fsize=100 "$PROGRAM" --backup last.hex line.txt /dev/fd/3 3<> panel.hex > /dev/null'
  cmp panel.hex line.hex
  test ! -e last.hex
}

read_only_registers_do_not_cost_the_backup() {
  cp old.hex protected.hex
  chmod 444 protected.hex
  ln -s protected.hex protected-link
  if unprivileged test ! -w protected.hex; then
    for name in protected.hex protected-link /dev/fd/3; do
      expect_exit 3 unprivileged "$PROGRAM" flat.txt "$name" 3< protected.hex
      expect_text err 'access is denied'
      mv err plain-err

      cp line.hex last.hex
      expect_exit 3 unprivileged "$PROGRAM" --backup last.hex flat.txt "$name" 3< protected.hex
      expect_text out 'Every level'
      cmp err plain-err
      cmp last.hex line.hex
      cmp protected.hex old.hex
    done
  fi
}

backup_cannot_be_the_register_file_by_any_name() {
  cp old.hex panel.hex
  ln panel.hex panel-hard
  ln -s panel.hex panel-soft
  for names in 'panel-hard panel.hex' 'panel-soft panel.hex' 'panel.hex panel-soft' \
    "$PWD/panel.hex panel.hex" '/dev/fd/3 panel.hex'
  do
    expect_exit 2 "$PROGRAM" --backup "${names% *}" flat.txt "${names##* }" 3< panel.hex
    expect_text err 'the backup would be the register file'
    test ! -s out
    cmp panel.hex old.hex
  done
}

# ---- Running them ----

mkdir fixtures
(cd fixtures; make_fixtures)

for name in \
  help_is_printed \
  missing_curve_is_bad_input \
  curve_at_both_limits_is_fitted \
  bad_white_is_all_that_has_to_be_measured_again \
  last_gamma_is_used \
  measurements_are_kept_however_they_arrive \
  measurements_are_kept_if_changed_on_their_way \
  file_that_fills_during_the_run_is_kept \
  earlier_registers_are_replaced \
  device_can_be_given_the_registers \
  registers_are_not_written_without_their_report \
  backup_is_made_however_the_files_are_named \
  registers_stay_if_their_copy_would_go_astray_or_destroy_something \
  same_registers_are_not_saved_again \
  read_only_registers_do_not_cost_the_backup \
  backup_cannot_be_the_register_file_by_any_name
do
  echo "$name"  # If a test fails, its name is the last to be printed.
  mkdir "$name"
  cp fixtures/* "$name"
  (cd "$name"; "$name")
done
