#!/bin/sh
# Gives the built program, PROGRAM, command lines that it answers with no terminal.
set -eux

exit_code_of() {
  code=0
  "$PROGRAM" "$@" </dev/null >output 2>errors || code=$?
  echo $code
}

test "$(exit_code_of --help)" = 0
test "$(head -n 1 output)" = "usage: bycatch [options] [SEASON]"

test "$(exit_code_of 0)" = 2
test "$(cat errors)" = "bycatch: SEASON: must be 1 or more (see --help)"

test "$(exit_code_of 1 2)" = 2
test "$(exit_code_of --gale)" = 2
