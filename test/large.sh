#!/bin/sh
# Runs the built program, $PROGRAM, on large inputs. It runs in an empty folder.
set -eu

# Runs check, which has to find something, and compares its summary. An option may follow that.
expect_summary() {
  code=0
  timeout 60 "$PROGRAM" check "$1" "$2" ${4:-} > out || code=$?
  if [ "$code" != 1 ] || [ "$(tail -n 1 out)" != "$3" ]; then
    echo "check $1 $2: expected '$3', but got exit code $code and '$(tail -n 1 out)'"
    exit 1
  fi
}

# 100,000 features, and 5,020 declarations. Each layer's own width is overridden by its kinds'.
awk 'BEGIN {
  printf "["
  for (i = 0; i < 100000; i++) {
    printf "%s{\"id\": %d, \"layer\": \"l%d\", \"attributes\": {\"kind\": %d, \"size\": %d}}\n",
      (i ? "," : ""), i, i % 20, int(i / 20) % 50, i
  }
  print "]"
}' > features
awk 'BEGIN {
  for (layer = 0; layer < 20; layer++) {
    print "#l" layer " { width: 1;"
    for (kind = 0; kind < 50; kind++) {
      print "[kind = " kind "] { width: linear(0: 0, 20: 10); color: red;"
      print "  [zoom > 9] { color: blue; [size > 50000] { dash: 2; color: tan } } }"
    }
    print "}"
  }
}' > style
expect_summary style features '5,020 declarations: 20 overridden, 0 unmatched'
expect_summary style features '5,020 declarations: 20 overridden, 0 unmatched, 0 redundant' --redundant
timeout 60 "$PROGRAM" resolve style features --zoom 10 > out
[ "$(grep -c '^  width: 5$' out)" = 100000 ]
[ "$(grep -c '^  dash: 2$' out)" = 49999 ]

# 100,000 features with their own names and lengths, and 200 declarations that read them. Only the
# last feature has lanes that can't be read, so of the 50 fixed widths, only its kind's is needed.
awk 'BEGIN {
  printf "["
  for (i = 0; i < 100000; i++) {
    printf "%s{\"id\": %d, \"layer\": \"road\", \"attributes\": {\"kind\": %d, ", (i ? "," : ""), i, i % 50
    printf "\"name\": \"Street %d\", \"length\": %d.5, \"lanes\": \"%s\"}}\n", i, i, (i < 99999 ? 2 : "2;3")
  }
  print "]"
}' > features
awk 'BEGIN {
  for (kind = 0; kind < 50; kind++) {
    print "#road[kind = " kind "] { width: 1; width: number(lanes) * linear(0: 0, 20: 10);"
    print "  label: text(name); [zoom > 9] { label: join(text(name), \", \", number(length)) } }"
  }
}' > style
expect_summary style features '200 declarations: 49 overridden, 0 unmatched'
timeout 60 "$PROGRAM" resolve style features --zoom 10 > out 2> err
[ "$(grep -c '^  width: 10$' out)" = 99999 ]
[ "$(grep -c '^  label: "Street \([0-9]*\), \1.5"$' out)" = 100000 ]
[ "$(cat err)" = 'style:99:30: warning: width has no value for 1 feature, first 99999 (road)' ]

# The same features, whose values have to be compared one by one. Each kind's label repeats the name.
# Its width repeats the length, except for the very last feature. Its colors can't both go.
awk 'BEGIN {
  print "#road { label: text(name); width: number(length) }"
  for (kind = 0; kind < 50; kind++) {
    print "#road[kind = " kind "] { color: red; color: red; [zoom > 9] {"
    print "  label: join(\"Street \", number(length) - 0.5); width: min(number(length), 99999) } }"
  }
}' > style
expect_summary style features '202 declarations: 50 overridden, 0 unmatched, 99 redundant' --redundant

# The same features all lack a height, so they look alike, and only the very last has bad data.
awk 'BEGIN { for (i = 0; i < 200; i++) print "#road { width: number(height) + number(lanes) }" }' > style
expect_summary style features '200 declarations: 0 overridden, 200 unmatched' --unmatched
[ "$(grep -c '^  check the data first: it would win for 99999 (road) at zoom 0,' out)" = 200 ]

echo '[{"id": 1, "layer": "a", "attributes": {"lanes": 3}}]' > one

# 200,000 declarations on one line.
awk 'BEGIN { printf "#a{"; for (i = 0; i < 200000; i++) printf "width:1;"; print "}" }' > style
expect_summary style one '200,000 declarations: 199,999 overridden, 0 unmatched'
expect_summary style one '200,000 declarations: 199,999 overridden, 0 unmatched, 0 redundant' --redundant

# Lists nested 10,000 deep, which would be 2^10,000 selectors if they were multiplied out.
awk 'BEGIN {
  for (i = 0; i < 10000; i++) print "#a, [zoom > 3] { width: 1;"
  for (i = 0; i < 10000; i++) print "}"
}' > style
expect_summary style one '10,000 declarations: 9,999 overridden, 0 unmatched'

# A list of 20,000 layers around 20,000 rules, none of which any layer gets through below zoom 6.
awk 'BEGIN {
  for (i = 0; i < 20000; i++) print "#l" i "[zoom > 5],"
  print "#a {"
  for (i = 0; i < 20000; i++) print "#l" i ", [zoom > 9] { width: zoom - 6 }"
  print "}"
}' > style
expect_summary style one '20,000 declarations: 19,999 overridden, 0 unmatched'

# The deepest expression that's allowed, which the proofs take to fit on the stack.
awk 'BEGIN {
  printf "#a { width: 1; width: "
  for (i = 0; i < 199; i++) printf (i % 2 ? "0 + 1 * max(0, " : "0 + 1 * linear(0: ")
  printf "zoom"
  for (i = 0; i < 199; i++) printf ")"
  print " }"
}' > style
expect_summary style one '2 declarations: 1 overridden, 0 unmatched'
"$PROGRAM" resolve style one --zoom 7 | grep -qx '  width: 7'

# The same with an attribute at the bottom, so that it's worked out after the files have loaded.
sed 's/zoom/number(lanes)/' style > deep
expect_summary deep one '2 declarations: 1 overridden, 0 unmatched'
"$PROGRAM" resolve deep one --zoom 7 | grep -qx '  width: 3'
