#!/bin/sh
# Runs README.md's example of size classes, and checks that it prints what's shown there.
set -eu

block() {
  sed -n '/^## Size classes/,/^## Breaks/p' README.md | sed -n "/^\`\`\`$1\$/,/^\`\`\`\$/p" | sed '1d;$d'
}

folder=tmp/readme
mkdir -p $folder
trap 'rm -r $folder' EXIT

# Inside this project, the package goes by its own name.
block stet | sed 's|control/stepwatch|stepwatch|' > $folder/main.stet
block text > $folder/expected
stet run $folder/main.stet > $folder/printed
diff $folder/expected $folder/printed
