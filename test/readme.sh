#!/bin/sh
# Runs each program in README.md, and checks that it prints the text that's shown after it.
set -eu

# Prints README.md's block with this language and number.
block() {
  awk -v start="\`\`\`$1" -v wanted="$2" '
    $0 == "```" { is_inside = 0 }
    is_inside { print }
    $0 == start && ++seen == wanted { is_inside = 1 }
  ' README.md
}

folder=tmp/readme
mkdir -p $folder
trap 'rm -r $folder' EXIT

programs=$(grep -c '^```stet$' README.md)
for number in $(seq "$programs"); do
  # Inside this project, the package goes by its own name.
  block stet "$number" | sed 's|control/stepwatch|stepwatch|' > $folder/main.stet
  block text "$number" > $folder/expected
  stet run $folder/main.stet > $folder/printed
  diff $folder/expected $folder/printed
done
