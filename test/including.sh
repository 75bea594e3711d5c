#!/bin/sh
# Adds the package to a program whose limits say `including`, so that the root's handle follows a
# link to another disk. A fake disk has no limits, and so can't show this.
set -e
. test/new_app.inc

cat > src/main.stet <<'END'
import acme/layers
import grants

fn main() {
  args = Env.args()
  root = grants.readable("./data/config")
  var loader = layers.Loader.new(root, refuse_links: not args.any(arg => arg == "follow"))
  if args.any(arg => arg == "allow") {
    loader.allow_outside("a.conf", grants.readable("./data/config/a.conf"))
  }

  Console.print(loader.load("top.conf").text("key") catch error { "{error}" })
}
END

printf '%s\n' 'limits' '  may edit data including $MORE_DATA' >> package.stet
stet build

mkdir -p data/config big
echo 'key = secret' > big/private.conf
ln -s ../../big/private.conf data/config/a.conf
ln -s ../../big data/config/more
export MORE_DATA="$PWD/big"

# check LINE EXPECTED [follow | allow]
check() {
  echo "$1" > data/config/top.conf
  actual=$(tmp/main $3)
  if [ "$actual" != "$2" ]; then
    printf '%s\nexpected: %s\nactual:   %s\n' "$1" "$2" "$actual"
    exit 1
  fi
}

refused='goes through a link, and this program refuses every link'
for word in include include_once include_if_exists; do
  check "$word a.conf" "top.conf:1: a.conf $refused"
  check "$word more/private.conf" "top.conf:1: more/private.conf $refused"
  check "$word more/gone.conf" "top.conf:1: more/gone.conf $refused"
  check "$word more/*" "top.conf:1: more $refused"
done

check 'include a.conf' secret allow

echo 'key = inside' > data/config/real.conf
ln -s real.conf data/config/in.conf
check 'include in.conf' inside follow
check 'include in.conf' "top.conf:1: in.conf $refused"
check 'include real.conf' inside

mv data/config data/v1
ln -s v1 data/config
check 'include real.conf' inside
check 'include a.conf' "top.conf:1: a.conf $refused"
