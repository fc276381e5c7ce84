#!/bin/sh
# Builds the library for C, and runs the programs that call it. It runs in the package's folder.
set -eu

out=tmp/hosts
stet build navigator.stet --lib c --name nav -o $out

build() {
  name=$1
  shift
  cc -O2 -Wall -Wextra -Werror -I$out -Iexample "$@" $out/nav_rt.c $out/libnav.a -pthread -o $out/$name
}

build demo example/*.c
$out/demo >$out/demo.txt
diff example/demo.txt $out/demo.txt

for source in test/*_test.c; do
  program=$(basename "$source" .c)
  build "$program" "$source" example/bank_map.c example/gateway.c example/terminal.c
  "$out/$program"
done
