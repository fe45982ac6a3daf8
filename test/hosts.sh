#!/bin/sh
# Builds the library, and runs the C programs against it. It runs in the package's folder.
set -eu

stet build --lib c steptest.stet -o dist/c

compile() {
  cc -O2 -Wall -Wextra -Werror -iquote dist/c "$1.c" dist/c/libsteptest.a -pthread -o "dist/${1##*/}"
}

# Prints README.md's block of code in this language.
readme_block() {
  sed -n "/^\`\`\`$1\$/,/^\`\`\`\$/p" README.md | sed '1d;$d'
}

compile hosts/c/api_test
dist/api_test

readme_block c > dist/night.c
readme_block text > dist/night.txt
compile dist/night
dist/night > dist/night.out
diff dist/night.out dist/night.txt

compile hosts/c/demo
dist/demo | diff - hosts/c/demo.txt
dist/demo 1 | tail -n 1 | grep -q ': Mill Lane, Church Road$'  # The valve between them is stuck.
dist/demo 7 | tail -n 1 | grep -q ': High Street, Park Avenue, Clinic Drive$'  # These feed the clinic.

compile hosts/c/large_test
dist/large_test 50 20  # slow/large.sh runs every night at full size.
