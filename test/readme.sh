#!/bin/sh
# Each program in README.md prints what the page shows, by the page's commands from an empty folder.
set -eu

export VARIANTS=$PWD
work=$(mktemp -d)
trap 'rm -rf "$work"' EXIT

# block LANGUAGE N: prints the page's Nth block of code in that language.
block() {
  awk -v fence="\`\`\`$1" -v wanted="$2" '
    $0 == "```" { is_inside = 0 }
    is_inside { print }
    $0 == fence && ++seen == wanted { is_inside = 1 }
  ' "$VARIANTS/README.md"
}

mkdir "$work/app"
cd "$work/app"
block sh 1 | sh -e > "$work/log"

count=$(grep -c '^```stet$' "$VARIANTS/README.md")
for number in $(seq "$count"); do
  block stet "$number" > src/main.stet
  block sh 2 | sh -e > "$work/printed"
  block text "$number" | diff - "$work/printed"
  echo "program $number prints what README.md shows"
done
