# Notes

## Open questions about the spec
- **Should `check` list a declaration that matches no feature?** The spec says that it reports those
  that "never win", but also that one is reported as overridden "only if it matches something". Such
  a declaration may be needed for features that weren't supplied. So it's never called overridden:
  `check` counts it in its summary, and `check --unmatched` lists it as `unmatched`.
- **How large can the files be?** The spec gives no sizes or times. Thousands of rules that aren't
  nested, with 100,000 features, take minutes (see Speed in README.md). If that's a real use, rules
  need an index by layer and attribute.

## Rules that must always hold
1. **The most specific selector wins.** Each property of a feature comes from the matching
   declaration of the highest rank, and from the later one if ranks tie.
2. **A nested rule inherits its parents' conditions.** It matches only where they all match, and
   their conditions count toward its rank.
3. **`check` calls a declaration overridden exactly when it is:** it matches some feature at some
   zoom, and loses for every feature and zoom that it matches.
4. **I can delete everything that `check` reports,** all at once, and no supplied feature looks any
   different at any zoom.
5. **A mistake in my stylesheet is shown at its line and column,** whichever features and zoom I
   ask for. A stylesheet that loads never fails later.

## Other rules
- `resolve` prints features in the file's order, and properties in one fixed order, whatever the
  order of the declarations. `check` lists declarations in the stylesheet's order.
- The example that `check` gives is the first feature that the declaration matches, at the lowest
  zoom. Other declarations may beat it elsewhere.
- A declaration that loses to one with the same value is still overridden.
- Lines and columns start at 1. A line of a stylesheet ends at a line feed, a carriage return, or
  the two together. A column counts characters, and a tab is one.
- A mistake in arithmetic, such as a division by zero, is shown at its operator. A wrong type, a bad
  call or a value out of range is shown where that expression starts, counting its parentheses.
- A stylesheet that ends between two statements of a rule is shown at the innermost `{` that's open.
- Names and text are case-sensitive, and are compared byte for byte. Colors aren't case-sensitive.
- Numbers in selectors and attributes are compared exactly, so `1.0` equals `1`, and large ids stay
  distinct. An attribute whose exponent doesn't fit in 32 bits is refused.
- A feature with a member other than `id`, `layer` and `attributes` is refused, and so is an
  attribute that's a list or an object. Ids needn't be unique.
- An id or a layer is printed as a JSON string if it's empty, or has a space, a quote or a control
  character.
- A control character in a file's name is printed as U+FFFD in a report, or a mistake in that file.
- Half a surrogate pair, such as `\ud800`, is refused in a stylesheet, but read as U+FFFD in the
  features file.
- A number is rounded to three places before its property's range is checked, and so is the share
  of `mix`.
- Between two stops, an exponential curve is refused if the powers of its base overflow, which takes
  a base above 10^14.
- A declaration whose selectors allow no zoom at all has its types checked, but not its values.
- Both files are UTF-8, and may begin with a byte-order mark.
