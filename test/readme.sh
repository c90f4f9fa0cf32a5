#!/bin/sh
# Runs the commands in README.md's examples, which have to print exactly what it shows.
. "$(dirname "$0")/helpers.sh"

mkdir tmp
ln -s "$PROGRAM" tmp/main
cp -R "$demo" demo

sed -n '/^```console$/,/^```$/p' "$demo/../README.md" | grep -v '^```' > shown
expect_text shown '$ tmp/main make'
sed -n 's/^\$ //p' shown | while read -r command; do
  expect_exit 0 sh -c "$command"
  echo "\$ $command"
  cat out err
done > printed
expect diff shown printed
