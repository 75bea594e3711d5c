#!/bin/sh
# Runs the demo on a real disk, for what a fake one can't show: the system's own links and pipes,
# and large inputs.
set -e

work=$(mktemp -d)
trap 'rm -rf "$work"' EXIT
stet build demo/main.stet -o "$work/why"
cp -R demo/config "$work/config"
cd "$work"

# check EXIT_CODE OUTPUT ARGUMENT...
check() {
  expected="$2 (exit $1)"
  shift 2
  code=0
  output=$(./why config "$@" 2> errors) || code=$?
  # The runtime may log a line of its own before an error.
  actual="$output$(tail -n 1 errors) (exit $code)"
  if [ "$actual" != "$expected" ]; then
    printf 'why %s\nexpected: %s\nactual:   %s\n' "$*" "$expected" "$actual"
    exit 1
  fi
}

check 0 'port = 8081
  base.conf:2 set it to 80 (included by hosts/web1.conf:1 -> env/prod.conf:1)
  env/prod.conf:2 set it to 8080 (included by hosts/web1.conf:1)
  hosts/web1.conf:2 set it to 8081' hosts/web1.conf port

check 0 'read hosts/web1.conf
read env/prod.conf (included by hosts/web1.conf:1)
read base.conf (included by hosts/web1.conf:1 -> env/prod.conf:1)
read shared/logging.conf (included by hosts/web1.conf:1 -> env/prod.conf:1 -> base.conf:5)' \
  hosts/web1.conf --sources

echo 'key = secret' > private.conf
ln -s ../private.conf config/relative
ln -s "$work/private.conf" config/absolute
ln -s .. config/parent
for path in relative absolute parent/private.conf; do
  echo "include $path" > config/a.conf
  check 1 "a.conf:1: $path goes through a link that leaves the root, or to a file that may not be read" a.conf
done

echo 'include ../private.conf' > config/a.conf
check 1 'a.conf:1: ../private.conf is outside the root' a.conf

ln -s a.conf config/alias.conf
echo 'include alias.conf' > config/a.conf
check 1 'a.conf:1: include cycle: a.conf:1 -> a.conf' a.conf

mkfifo config/pipe
ln -s pipe config/pipe-link
for path in pipe pipe-link; do
  check 1 "can't read $path: it's a pipe, a socket or a device that can't be used here" $path
done

# This is how a mounted volume is often laid out.
mkdir -p config/conf.d/..v1
echo 'db = main' > config/conf.d/..v1/db.conf
ln -s ..v1 config/conf.d/..data
ln -s ..data/db.conf config/conf.d/db.conf
echo 'include conf.d/*' > config/top.conf
check 0 'db = main
  conf.d/db.conf:1 set it to main (included by top.conf:1)' top.conf db

echo 'include_if_exists conf.d/..data/gone/web1.conf' > config/a.conf
check 0 'read a.conf
no file conf.d/..data/gone/web1.conf (included by a.conf:1)' a.conf --sources

rm -r config/conf.d/..v1
check 1 "a.conf:1: can't read conf.d/..data/gone/web1.conf: no such file or folder" a.conf
for path in 'conf.d/*' conf.d/db.conf; do
  echo "include_if_exists $path" > config/a.conf
  check 1 "a.conf:1: can't read conf.d/db.conf: no such file or folder" a.conf
done

echo 'include_if_exists parent/*.conf' > config/a.conf
check 1 'a.conf:1: parent goes through a link that leaves the root, or to a file that may not be read' a.conf

mkdir config/many
awk 'BEGIN {
  for (n = 10000; n < 20000; n++) {
    file = "config/many/" n ".conf"
    print "all += [" n "]" > file
    close(file)
  }
}'
echo 'include many/*.conf' > config/a.conf
started=$(date +%s)
./why config a.conf all > explained
test $(($(date +%s) - started)) -le 5
test "$(head -n 1 explained)" = "all = [$(seq -s ', ' 10000 19999)]"

echo 'n += [a]' > config/a.conf
ln config/a.conf config/hard.conf
cp config/a.conf config/copy.conf
printf 'include_once %s.conf\n' a alias hard copy > config/top.conf
check 0 'read top.conf
read a.conf (included by top.conf:1)
skipped alias.conf (included by top.conf:2)
skipped hard.conf (included by top.conf:3)
read copy.conf (included by top.conf:4)' top.conf --sources

# The first name has the character U+10FEFF, and the second the byte that Stet spells with it.
odd=$(printf 'x\364\217\273\277.conf')
echo 'n += [character]' > "config/$odd"
echo 'n += [byte]' > "config/$(printf 'x\377.conf')"
printf '%s\n' "include $odd" "include_if_exists $odd" 'include_once x*.conf' > config/top.conf
test "$(./why config top.conf n | head -n 1)" = 'n = [character, character, byte]'

mkdir config/roles
awk 'BEGIN {
  for (n = 10000; n < 30000; n++) {
    file = "config/roles/" n ".conf"
    print "include_once ../common.conf\nall += [" n "]" > file
    close(file)
  }
}'
echo 'all += [common]' > config/common.conf
echo 'include_once roles/*.conf' > config/top.conf
started=$(date +%s)
./why config top.conf all > explained
test $(($(date +%s) - started)) -le 5
test "$(head -n 1 explained)" = "all = [common, $(seq -s ', ' 10000 29999)]"
test "$(./why config top.conf --sources | grep -c '^skipped common.conf ')" = 19999

awk 'BEGIN { for (n = 1; n <= 500000; n++) print "key" n " = " n "\nall += [" n "]" }' > config/long.conf
check 0 'key500000 = 500000
  long.conf:999999 set it to 500000' long.conf key500000 --size-limit 20000000

# Apart from its length, this file takes no room on the disk.
dd if=/dev/null of=config/stray bs=1000000 seek=1500 2> /dev/null
echo 'include stray' > config/a.conf
check 1 'a.conf:1: reading stray would pass the size limit of 4000000 bytes' a.conf

# With no size limit, f17.conf would be read 43 million times.
for n in $(seq 16); do
  printf 'include f%d.conf\n' $((n + 1)) $((n + 1)) $((n + 1)) > config/f$n.conf
done
echo 'port = 80' > config/f17.conf
check 1 "f1.conf:1 -> f2.conf:1 -> f3.conf:1 -> f4.conf:1 -> f5.conf:1 -> f6.conf:2 -> \
f7.conf:3 -> f8.conf:3 -> f9.conf:1 -> f10.conf:2 -> f11.conf:2 -> f12.conf:2 -> \
f13.conf:3 -> f14.conf:3 -> f15.conf:2: \
reading f16.conf would pass the size limit of 4000000 bytes" f1.conf

mkdir config/deep
awk 'BEGIN {
  for (n = 0; n <= 20000; n++) {
    file = "config/deep/" n
    print "depth = " n (n < 20000 ? "\ninclude " n + 1 : "") > file
    close(file)
  }
}'
check 0 "unset isn't set" deep/0 unset --depth-limit 20000
check 1 'deep/0:2 -> deep/1:2: including deep/2 would pass the depth limit of 1' deep/0 --depth-limit 1
