#!/bin/sh
# Adds the package to a new program, as a user would. It has to work with only a grant to read
# files, and the program's build rules have to be able to forbid the marked call.
set -e
. test/new_app.inc

write_program() {
  cat > src/main.stet <<END
import acme/layers
import grants

fn main() {
  var loader = layers.Loader.new(grants.readable("./config"))
  $1
  Console.print("{loader.load("app.conf").keys()}")
}
END
}

expect_ban() {
  cp package.stet allowed
  printf 'limits\n  %s\n' "$1" >> package.stet
  write_program ''
  stet build

  write_program "$marked_call"
  if stet build > refusal 2>&1; then
    echo "the marked call was built despite: $1"
    exit 1
  fi
  grep 'over-limits.*allow_outside' refusal
  mv allowed package.stet
}

marked_call='loader.allow_outside("../tls.conf", grants.readable("./tls.conf"))'
write_program "$marked_call"

mkdir config
echo 'include ../tls.conf' > config/app.conf
echo 'tls = on' > tls.conf
stet build
test "$(tmp/main)" = '["tls"]'

expect_ban 'nobody may use acme/layers.Loader.allow_outside'
expect_ban 'nobody may use other opt-outs'
