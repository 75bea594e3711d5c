#!/bin/sh
# Adds the package to a program whose limits say `including`, so that the root's handle follows a
# link to another disk. A fake disk has no limits, and so can't show this.
set -e

work=$(mktemp -d)
trap 'rm -rf "$work"' EXIT
mkdir -p "$work/layers" "$work/app/src"
cp -R package.stet layers.stet layers.fakes src "$work/layers"
head -n 1 package.stet > "$work/app/package.stet"
cd "$work/app"

cat > src/main.stet <<'END'
import acme/layers
import grants

fn main() {
  var loader = layers.Loader.new(grants.readable("./data/config"))
  Console.print(loader.load("top.conf").text("key") catch error { "{error}" })
}
END

stet add ../layers acme/layers || true  # This exits with an error until the grant is written.
printf '%s\n' '  may use files.read' 'limits' '  may edit data including $MORE_DATA' >> package.stet
stet build

mkdir -p data/config big
echo 'key = secret' > big/private.conf
ln -s ../../big/private.conf data/config/a.conf
ln -s ../../big data/config/more
export MORE_DATA="$PWD/big"

# check LINE PATTERN
check() {
  echo "$1" > data/config/top.conf
  actual=$(tmp/main)
  case "$actual" in
    $2) ;;
    *)
      printf '%s\nexpected: %s\nactual:   %s\n' "$1" "$2" "$actual"
      exit 1
      ;;
  esac
}

refused='goes through a link*'
for word in include include_once include_if_exists; do
  check "$word a.conf" "top.conf:1: a.conf $refused"
  check "$word more/private.conf" "top.conf:1: more/private.conf $refused"
  check "$word more/gone.conf" "top.conf:1: more/gone.conf $refused"
  check "$word more/*" "top.conf:1: more $refused"
done
