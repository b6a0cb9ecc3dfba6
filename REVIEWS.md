# Reviews

## 2027-01-06, at 267775e
**No bug found.**

### What I tried
- About 35,000 drawn stylesheets against a model that I wrote from README.md and NOTES.md, with
  nesting, selector lists, ties, curves, unreadable attributes and all three line endings. The
  output, warnings and exit codes of `resolve` and `check --unmatched --redundant` all agreed.
  Deleting everything listed from the text changed nothing at a drawn zoom.
- About 105,000 damaged or cut-short copies of those. Each loaded or gave a mistake with a place.
- By hand: the edges of numbers, curves, colors and attributes, comments inside strings, bad UTF-8,
  bad JSON, repeated keys, 300,000 nested rules, a sum of 500,000 terms and the 200-level limit.
- Bad options, a folder, a link, pipes as files, its own output as input, and a full disk.
- Speed, with up to 100,000 features or 10,000 rules.

### Gaps for the owner to decide
README.md or NOTES.md allows each of these, but it could hurt a user. The worst is first.

1. **Deleting just the `redundant` lines can change the map.** Take a road, a rail and a path, and:

       * { width: 1 }
       #road { width: 5 }
       #road, #rail { width: 1 }
       #road { width: 1 }

   Line 2 is listed as overridden, and lines 3 and 4 as redundant. Deleting only 3 and 4 takes the
   road from 1 to 5. README.md warns of this, but the report doesn't.
2. **`check` takes minutes with a rule for each feature,** as in a generated map of districts. With
   10,000 rules like `[id = 7] { fill: red }` and 10,000 features, `resolve` took 4.5 s and `check`
   96 s. I stopped `--redundant` at 120 s. With 3,000 of each, they took 0.3, 8.5 and 14 s.
3. **A label can show the wrong number, with no warning.** `label: text(x)` gives
   `"9007199254740992"` for the id 9007199254740993, though selectors tell the two apart. For
   47.37689 it gives `"47.377"`.
4. **Bad data gets no warning if another attribute that the value names is missing.** With
   `width: 1; width: first(number(x), number(y))`, a feature with only `"x": "2;3"` silently gets 1.
5. **Some typos still pass for bad data.** `cap: if(number(x) > 1, "rond", "butt")` and
   `width: number(x) / 0` both load, and the warning names a feature. `check` exits with 0, and counts
   the declaration as unmatched. `width: first(number(x), 1 / 0)` gets no warning at all.
6. **A redundant declaration may go unmentioned.** `width: 1; width: 1` gives "1 overridden, 0
   unmatched, 0 redundant", though the second fits the ticket's definition. This is the open question
   in NOTES.md.

Two smaller things:
- `--redundant` can take far more than README.md's "about twice as long". With 100,000 features and
  30 declarations that read attributes and repeat each other, it took 3.1 s against 0.2 s.
- A half in the fourth decimal place goes either way: `1.0005` prints as 1.001, but `0.5005` as 0.5.
