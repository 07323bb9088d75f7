#!/bin/sh
# Runs each of README.md's examples in a project that has added this package, and compares what it
# prints with the text that's shown below it.
set -eu

package=$PWD
work=$(mktemp -d)
trap 'rm -rf "$work"' EXIT
stet new "$work/user" tool empty
cd "$work/user"
stet add "$package" planning/subtotals

# Prints the README's nth block in a language.
block() {
  awk -v fence="\`\`\`$1" -v wanted="$2" '
    $0 == "```" { inside = 0 }
    inside { print }
    $0 == fence && ++seen == wanted { inside = 1 }
  ' "$package/README.md"
}

count=$(grep -c '^```stet$' "$package/README.md")
for number in $(seq 1 "$count"); do
  block stet "$number" > src/main.stet
  stet run src/main.stet > "$work/printed"
  block text "$number" | diff - "$work/printed"
done

echo "$count examples print what README.md shows"
