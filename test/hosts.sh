#!/bin/sh
# Builds the library for C, and runs the programs that call it. It runs in the package's folder.
set -eu

out=tmp/hosts
stet build navigator.stet --lib c --name nav -o $out

build() {
  name=$1
  shift
  cc -O2 -Wall -Wextra -Werror -I$out -Iexample "$@" $out/nav_rt.c $out/libnav.a -pthread -o $out/$name
}

build demo example/*.c
$out/demo >$out/demo.txt
diff example/demo.txt $out/demo.txt

build gateway_test test/gateway_test.c example/bank_map.c example/gateway.c example/terminal.c
$out/gateway_test

build variants_test test/variants_test.c example/bank_map.c example/gateway.c example/terminal.c
$out/variants_test

build pick_test test/pick_test.c example/bank_map.c example/gateway.c example/terminal.c
$out/pick_test

build busy_test test/busy_test.c example/bank_map.c example/gateway.c example/terminal.c
$out/busy_test

build large_test test/large_test.c
$out/large_test
