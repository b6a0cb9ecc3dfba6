# Notes

## Rules that must always hold
1. **The most specific selector wins.** Each property of a feature comes from the matching
   declaration of the highest rank, and from the later one if ranks tie. A declaration doesn't match
   where it has no value, here or in the rules below. Reading an attribute adds nothing to its rank.
2. **A nested rule inherits its parents' conditions.** It matches only where they all match, and
   their conditions count toward its rank.
3. **`check` calls a declaration overridden exactly when it is:** it matches some feature at some
   zoom, and loses for every feature and zoom that it matches, even if it loses to the same value.
4. **I can delete everything that `check` lists,** all at once, and no supplied feature looks any
   different at any zoom. I can also delete just some of the overridden and unmatched declarations.
5. **A mistake in my stylesheet is shown at its line and column,** whichever features and zoom I
   ask for. The exception is a value error in working out a declaration that reads an attribute,
   which gives no value instead. Stops out of order, a stop that isn't a zoom level, a base of 0 or
   less and a written number that's too large are always mistakes.
6. **Once both files have loaded, no value or attribute can stop a run,** and no property gets a
   value outside its range. A declaration that reads no attribute has a value wherever its rule
   matches.
7. **A feature's properties depend on no other feature,** however alike they are.
8. **A declaration is never called redundant if, anywhere it wins, the runner-up's value differs,**
   or there's no runner-up. Values are compared as `resolve` prints them.
9. **An entry of `check` ends with "check the data first" exactly when `resolve` warns** about that
   declaration at some zoom.

## Other rules
- `resolve` prints features in the file's order, and properties in one fixed order, whatever the
  order of the declarations. `label` is printed like `icon`, just before `label-color`.
- `resolve` prints one warning for each declaration that a feature counts against, in the
  stylesheet's order and after the features. It names the earliest such feature. Several
  declarations of one property may each get one. `check` prints no warnings on standard error.
- For a warning, a number that's too large for a float counts as an attribute that can't be read.
- An entry's example is the first feature that an overridden declaration matches, or that a
  redundant one wins for, at the lowest such zoom. It names the winner or the runner-up there, which
  may be another declaration elsewhere. A runner-up is named even if it's listed too.
- `--redundant` lists every redundant declaration if rule 4 allows that. Otherwise it goes through
  them in the stylesheet's order, and lists each that can be deleted along with the overridden ones
  and those listed so far, until no more can be. One that has to stay is neither listed, counted nor
  mentioned.
- `text(NAME)` writes a number with no exponent, no trailing zero after the point and no `-0`.
- In a string, `number(NAME)` allows only digits, a leading `-` and one `.` between digits.
- `first` doesn't pass over an argument for being outside the property's range.
- Lines and columns start at 1. A line of a stylesheet ends at a line feed, a carriage return, or
  the two together. A column counts characters, and a tab is one.
- A mistake in arithmetic, such as a division by zero, is shown at its operator. A wrong type, a bad
  call or a value out of range is shown where that expression starts, counting its parentheses.
- A stylesheet that ends between two statements of a rule is shown at the innermost `{` that's open.
- Names and text are case-sensitive, and are compared byte for byte. Colors aren't case-sensitive.
- Numbers in selectors and attributes are compared exactly, so `1.0` equals `1`, and large ids stay
  distinct. An attribute whose exponent doesn't fit in 32 bits is refused.
- A feature with a member other than `id`, `layer` and `attributes` is refused, and so is an
  attribute that's a list or an object. Ids needn't be unique.
- An id or a layer is printed as a JSON string if it's empty, or has a space, a quote or a control
  character.
- A control character in a file's name is printed as U+FFFD in a report, or a mistake in that file.
- Half a surrogate pair, such as `\ud800`, is refused in a stylesheet, but read as U+FFFD in the
  features file.
- A number is rounded to three places before its property's range is checked, and so is the share
  of `mix`.
- Colors blend in floating point, so a channel that's less than 5 × 10^-10 below a half rounds up.
- Between two stops, an exponential curve is refused if the powers of its base overflow, which takes
  a base above 10^14.
- A declaration whose selectors allow no zoom at all, as in `#road { #rail { … } }`, has its types
  checked, but not its values.
- Both files are UTF-8, and may begin with a byte-order mark.
