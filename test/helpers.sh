# Helpers for the largest_*.sh scripts, each of which takes a program that nearly fills the largest
# memory through the built tool.

# Fills in each entry of the catalog on standard input, by a sed substitution on its msgid.
fill_in() {
  sed -e '/^msgstr ""$/d' -e "/^msgctxt/{n;p;s/^msgid/msgstr/;$1;}"
}

# Runs an awk program that may call draw(count), which gives the same numbers below count each time.
awk_with_draw() {
  awk "function draw(count) { state = (state * 75 + 74) % 65537; return state % count } $1"
}
