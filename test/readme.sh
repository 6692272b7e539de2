#!/bin/sh
# Runs README.md's example in a new project that has added the package, as a user would. Code in
# this folder may do things that theirs can't, such as print a type that isn't `Shown`.
set -eu
package=$(pwd)
project=$(mktemp -d)
trap 'rm -rf "$project"' EXIT

# Prints the README's code block in the given language.
block() { sed -n "/^\`\`\`$1\$/,/^\`\`\`\$/p" "$package/README.md" | sed '1d;$d'; }

cd "$project"
stet new . tool empty
stet add "$package" local/radix
block stet > src/main.stet
stet run > printed.txt
block text | diff - printed.txt
