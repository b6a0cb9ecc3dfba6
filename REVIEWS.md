# Reviews

## 2027-01-06, at 267775e
**No bug found.**

### What I tried
- About 35,000 drawn stylesheets against a model that I wrote from README.md and NOTES.md, with
  nesting, selector lists, ties, curves, unreadable attributes and all three line endings. The
  output, warnings and exit codes of `resolve` and `check --unmatched --redundant` all agreed.
  Deleting everything listed from the text changed nothing at a drawn zoom.
- About 105,000 damaged or cut-short copies of those. Each loaded or gave a mistake with a place.
- By hand: the edges of numbers, curves, colors and attributes, comments inside strings, bad UTF-8,
  bad JSON, repeated keys, 300,000 nested rules, a sum of 500,000 terms and the 200-level limit.
- Bad options, a folder, a link, pipes as files, its own output as input, and a full disk.
- Speed, with up to 100,000 features or 10,000 rules.

### Gaps for the owner to decide
README.md or NOTES.md allows each of these, but it could hurt a user. The worst is first.

1. **Deleting just the `redundant` lines can change the map.** Take a road, a rail and a path, and:

       * { width: 1 }
       #road { width: 5 }
       #road, #rail { width: 1 }
       #road { width: 1 }

   Line 2 is listed as overridden, and lines 3 and 4 as redundant. Deleting only 3 and 4 takes the
   road from 1 to 5. README.md warns of this, but the report doesn't.
2. **`check` takes minutes with a rule for each feature,** as in a generated map of districts. With
   10,000 rules like `[id = 7] { fill: red }` and 10,000 features, `resolve` took 4.5 s and `check`
   96 s. I stopped `--redundant` at 120 s. With 3,000 of each, they took 0.3, 8.5 and 14 s.
3. **A label can show the wrong number, with no warning.** `label: text(x)` gives
   `"9007199254740992"` for the id 9007199254740993, though selectors tell the two apart. For
   47.37689 it gives `"47.377"`.
4. **Bad data gets no warning if another attribute that the value names is missing.** With
   `width: 1; width: first(number(x), number(y))`, a feature with only `"x": "2;3"` silently gets 1.
5. **Some typos still pass for bad data.** `cap: if(number(x) > 1, "rond", "butt")` and
   `width: number(x) / 0` both load, and the warning names a feature. `check` exits with 0, and counts
   the declaration as unmatched. `width: first(number(x), 1 / 0)` gets no warning at all.
6. **A redundant declaration may go unmentioned.** `width: 1; width: 1` gives "1 overridden, 0
   unmatched, 0 redundant", though the second fits the ticket's definition. This is the open question
   in NOTES.md.

Two smaller things:
- `--redundant` can take far more than README.md's "about twice as long". With 100,000 features and
  30 declarations that read attributes and repeat each other, it took 3.1 s against 0.2 s.
- A half in the fourth decimal place goes either way: `1.0005` prints as 1.001, but `0.5005` as 0.5.

## 2027-01-06, a second review, at 17e0a22
**No bug found.**

### What I tried
- About 18,000 drawn stylesheets with few distinct values, and up to 3,000 features, against a model
  of which entries `--redundant` lists, and of their examples. In more than half, some had to be left
  out, and 35 needed a second round. All agreed, and so did the debug and release builds.
- The same stylesheets without `--redundant`, against a build from before the ticket (dd48e35). The
  answers were the same, and on eight large inputs the times were about the same.
- 2,000 nested expressions at every zoom, against exact fractions. The ticket's four mistakes, inside
  values that read attributes. Near misses for colors and zooms, tiny numbers and escaped JSON keys.
- A file rewritten during the run, a slow pipe, a link to itself, odd file names, a closed or
  non-blocking output, a limit on the output's size, and a small stack.
- 4 million features, 500,000 attributes on one feature, and a file of more than 1 GiB.

### More gaps for the owner to decide
README.md or NOTES.md allows each of these, or says nothing of it. The worst is first.

1. **`check` can list a good declaration because of bad data, and doesn't say so.** Take a toll road
   with `"lanes": 2`, and a free road B with `"lanes": "2;3"`:

       #road { width: number(lanes) }
       #road[toll] { width: 5 }

   `check` calls line 1 overridden, while `resolve` warns that B's data cost it a win. Deleting it
   also removes that warning, and B has no width even once its data is mended.
2. **`--redundant` misses the ticket's own case if every road has a rule of its own.** This is gap 6
   above, in an ordinary stylesheet. Take one minor road and one major road:

       #road {
         color: #888;
         [kind = "minor"] { color: #888888 }
         [kind = "major"] { color: #888888 }
       }

   It gives "1 overridden, 0 unmatched, 0 redundant". So the user deletes the general rule and keeps
   both repeats, though deleting just the repeats would be safe too.
3. **A number in quotes is a number to a value, but not to a selector.** With
   `#road { width: 1; [lanes > 1] { width: number(lanes) } }`, a road with `"lanes": "4"` gets 1, with
   no warning. OpenStreetMap's tags are all strings.
4. **A stylesheet can be refused for a zoom at which its rule can never match.**
   `#road[zoom >= 10], #rail[zoom >= 14] { #rail { width: zoom - 14 } }` gives "width must be 0 or
   more, but this is -4 at zoom 10", though no rail gets there below 14.
5. **A repeated key in the features file is refused with no place.** The whole message is
   `f.json: has a duplicate key in an object`, which is little help among 100,000 features.
6. **The features file has a limit of 1 GiB, which README.md doesn't mention.** A larger one is refused
   clearly. One of 912 MB, with 4 million features, took 14 s and 11 GB of memory.
7. **A fade from `transparent` goes through gray.** `linear(10: transparent, 12: white)` gives
   `#80808080` at zoom 11, where CSS would give a half-transparent white.

Two more cases of the slowness that the first review found:
- One rule with a list of 10,000 ids, `[id = 0], [id = 1], … { fill: red }`, and 10,000 features:
  `resolve` took 3 s, and `check` 65 s.
- 200 rules like `#place[pop >= 1000] { label: text(name) }`, and 100,000 features: `check` took
  1.7 s, and `--redundant` 31 s.
