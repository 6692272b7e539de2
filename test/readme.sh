#!/bin/sh
# Runs README.md's examples in a new project that has added the package, as a user would. Code in
# this folder may do things that theirs can't, such as print a type that isn't `Shown`.
set -eu
package=$(pwd)
project=$(mktemp -d)
trap 'rm -rf "$project"' EXIT

# Prints one of the README's code blocks, given its language and its position among those.
block() {
  awk -v fence="\`\`\`$1" -v wanted="$2" '
    /^```/ { is_wanted = ($0 == fence && ++seen == wanted); next }
    is_wanted
  ' "$package/README.md"
}

cd "$project"
stet new . tool empty
stet add "$package" local/radix
for example in 1 2; do
  block stet "$example" > src/main.stet
  stet run > printed.txt
  block text "$example" | diff - printed.txt
done
