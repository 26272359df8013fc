#!/bin/sh
# Runs each example in README.md with the built program, $PROGRAM, and compares what it prints.
# It starts in an empty folder.
set -eu

project=$(dirname "$0")/..
cp -R "$project/examples" .
mkdir tmp
ln -s "$PROGRAM" tmp/prizes

# The examples are the only indented lines. Each is a command after "$ ", and then its output.
sed -n 's/^    //p' "$project/README.md" > expected
sed -n 's/^\$ //p' expected > commands
test -s commands

# Blank lines are left out, since those in README.md aren't indented.
while IFS= read -r command; do
  printf '$ %s\n' "$command"
  sh -c "$command" < /dev/null 2>&1 | sed '/^$/d'
done < commands > printed
diff expected printed
