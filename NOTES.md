# Notes

## Open questions about the spec
- **Should `check` list a declaration that matches no feature?** The spec says that it reports those
  that "never win", but also that one is reported as overridden "only if it matches something". Such
  a declaration may be needed for features that weren't supplied. So it's never called overridden:
  `check` counts it in its summary, and `check --unmatched` lists it as `unmatched`.

## Rules that must always hold
1. **The most specific selector wins.** Each property of a feature comes from the matching
   declaration of the highest rank, and from the later one if ranks tie.
2. **A nested rule inherits its parents' conditions.** It matches only where they all match, and
   their conditions count toward its rank.
3. **`check` calls a declaration overridden exactly when it is:** it matches some feature at some
   zoom, and loses for every feature and zoom that it matches.
4. **I can delete everything that `check` reports,** all at once, and no supplied feature looks any
   different at any zoom.
5. **A mistake in my stylesheet is shown at its line and column,** whichever features and zoom I
   ask for. A stylesheet that loads never fails later.
