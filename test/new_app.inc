# A script reads this with `.`, from the project's top. It then starts in a new program's folder, which
# is removed when the script ends. The package has been added as a user would add it, with only a grant
# to read files, and src/main.stet is for the script to write.
work=$(mktemp -d)
trap 'rm -rf "$work"' EXIT
mkdir -p "$work/layers" "$work/app/src"
cp -R package.stet layers.stet layers.fakes src "$work/layers"
head -n 1 package.stet > "$work/app/package.stet"
cd "$work/app"

echo 'fn main() {}' > src/main.stet
stet add ../layers acme/layers
echo '  may use files.read' >> package.stet
