#!/bin/sh
# Writes the files that README.md shows. Its program has to print what it says, and its test has to pass.
set -e
readme=$PWD/README.md
. test/new_app.inc

# Prints the block that follows the line $1.
block_after() {
  awk -v caption="$1" '$0 == caption { on = 1; getline; next } /^```/ { on = 0 } on' "$readme"
}

mkdir -p config/env config/hosts
for file in config/base.conf config/env/prod.conf config/hosts/web1.conf src/main.stet src/main.tests; do
  block_after "\`$file\`:" > "$file"
  test -s "$file"
done

printf '%s\n' 'limits src/main.stet' '  may read ./config' >> package.stet
stet run > printed
block_after '`stet run` prints:' | diff - printed
stet test
