#!/bin/sh
# Adds the package to a new program that grants it nothing. README.md's example has to print there
# what the page says, and mustn't build without its id.
set -eu

package=$PWD
program=$(mktemp -d)
trap 'rm -rf "$program"' EXIT
cd "$program"
stet new . tool empty
stet add "$package" local/milestones

broken() {
  echo "broken: $1" >&2
  cat printed >&2
  exit 1
}

# Prints what's in README.md's code block of this kind.
block() { sed -n "/^\`\`\`$1\$/,/^\`\`\`\$/p" "$package/README.md" | grep -v '^```'; }

block stet > example
block text > expected
cp example src/main.stet
stet run src/main.stet > printed
cmp -s expected printed || broken "the example prints what README.md shows"

for instead in '' ', id: none' ', none'; do
  sed "s/, id: tasks.Notify.new()/$instead/" example > src/main.stet
  if stet build src/main.stet --dev -o built > printed 2>&1; then
    broken "for_threads(4$instead) doesn't build"
  fi
  grep -Eq 'for_threads` takes 2 arguments|Expected `tasks.Notify`' printed ||
    broken "for_threads(4$instead) is refused for its id"
done
