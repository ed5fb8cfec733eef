#!/bin/sh
# Adds the package to a new program that grants it nothing. README.md's example has to run there,
# and mustn't build without its id.
set -eu

package=$PWD
program=$(mktemp -d)
trap 'rm -rf "$program"' EXIT
cd "$program"
stet new . tool empty
stet add "$package" local/milestones

broken() {
  echo "broken: $1" >&2
  cat printed >&2
  exit 1
}

sed -n '/^```stet$/,/^```$/p' "$package/README.md" | grep -v '^```' > example
cp example src/main.stet
stet run src/main.stet > printed

# The two milestones may be printed in either order.
[ "$(sed '$d' printed | sort)" = "$(printf 'reached 100000\nreached 50000')" ] ||
  broken "each milestone is printed once"
tail -n 1 printed | {
  read -r total _ _ low _ high
  [ $((total == 120000 && low <= total && total <= high && high - low <= 10000)) = 1 ]
} || broken "the total is 120000, between bounds that keep to max_spread"

for instead in '' ', id: none' ', none'; do
  sed "s/, id: tasks.Notify.new()/$instead/" example > src/main.stet
  if stet build src/main.stet --dev -o built > printed 2>&1; then
    broken "for_threads(4$instead) doesn't build"
  fi
  grep -Eq 'for_threads` takes 2 arguments|Expected `tasks.Notify`' printed ||
    broken "for_threads(4$instead) is refused for its id"
done
