# mapstyle

mapstyle is a command for cartographers. You write a stylesheet that says how roads, rivers and
other map features look at each zoom level, from 0 to 22, and give it a file of features.

- `mapstyle resolve` prints how each feature is drawn at one zoom: its color, its width, its label
  and so on. Labels and other values can come from a feature's attributes, and it warns you when bad
  data leaves one without a value.
- `mapstyle check` lists the *declarations*, such as `width: 1`, that you can delete because others
  always override them. With `--redundant`, it also lists those that only repeat the value that they
  override.

## Getting started
Build it with `stet release -o out/mapstyle`. The examples here run from this folder. This
stylesheet draws roads and rivers, and the second file has three features to draw.

    $ cat examples/town.style
    #road {
      color: #888;
      width: 1;
      [zoom < 10] { width: 0.5 }
      [zoom >= 10] { width: linear(10: 1, 18: 5) }
      [kind = "motorway"] {
        color: orange;
        [zoom >= 6] { width: exponential(1.5, 6: 1, 18: 24) }
      }
    }

    #river, #canal {
      color: linear(4: lightblue, 16: steelblue);
      width: max(1, zoom / 4);
      [seasonal = true] { dash: 3 }
    }

    $ cat examples/town.json
    [
      {"id": "M1", "layer": "road", "attributes": {"kind": "motorway", "lanes": 6}},
      {"id": "High Street", "layer": "road", "attributes": {"kind": "residential"}},
      {"id": "Avon", "layer": "river"}
    ]

For each property, the most specific rule that matches wins. So the motorway is orange, and the
other road is gray.

    $ out/mapstyle resolve examples/town.style examples/town.json --zoom 12
    M1 (road)
      color: #ffa500
      width: 2.856
    "High Street" (road)
      color: #888888
      width: 2
    Avon (river)
      color: #689fc5
      width: 3

The `width: 1` on line 3 is never used, since lines 4 and 5 together override it at every zoom.
`check` finds that, and shows one place where it loses. A [rank](#which-declaration-wins) says how
specific a rule is.

    $ out/mapstyle check examples/town.style examples/town.json
    examples/town.style:3:3: overridden: width loses everywhere it matches
      for M1 (road) at zoom 0, the one at 4:17 has rank 1,0,1 against 1,0,0
    9 declarations: 1 overridden, 1 unmatched

### Labels and bad data
This stylesheet takes widths and labels from the features' attributes. The lanes of B2 aren't a
number, so it falls back on `width: 1`, and `resolve` warns about that on standard error.

    $ cat examples/roads.style
    #road {
      color: #888;
      width: 1;  // for a road whose lanes can't be read
      width: number(lanes) * linear(10: 1, 18: 2);
      label: first(text("name:en"), text(name), text(ref));
      [toll] { color: #888888 }
      [bridge] { casing-width: number(lanes) + 2 }
    }

    $ cat examples/roads.json
    [
      {"id": "A1", "layer": "road", "attributes": {"name": "Ring Road", "lanes": 4, "toll": true}},
      {"id": "B2", "layer": "road", "attributes": {"ref": "B2", "lanes": "2;3", "bridge": true}}
    ]

    $ out/mapstyle resolve examples/roads.style examples/roads.json --zoom 14
    A1 (road)
      color: #888888
      width: 6
      label: "Ring Road"
    B2 (road)
      color: #888888
      width: 1
      label: "B2"
    examples/roads.style:4:3: warning: width has no value for 1 feature, first B2 (road)
    examples/roads.style:7:14: warning: casing-width has no value for 1 feature, first B2 (road)

With its two options, `check` finds that line 6 adds nothing. Line 7 is never used either, but there
the data may be at fault.

    $ out/mapstyle check examples/roads.style examples/roads.json --unmatched --redundant
    examples/roads.style:6:12: redundant: color only repeats the value it beats
      for A1 (road) at zoom 0, the one at 2:3 also gives #888888
    examples/roads.style:7:14: unmatched: casing-width matches no feature at any zoom
      check the data first: it would win for B2 (road) at zoom 0, but has no value there
    6 declarations: 0 overridden, 1 unmatched, 1 redundant

## Features
The features file is a JSON list. Each feature has an `id` (a string or a number), a `layer`, and
perhaps `attributes`, whose values are strings, numbers or booleans. A null counts as left out. The
file has to be smaller than 1 GiB, or it's refused.

## Stylesheets
A stylesheet is a list of rules. A rule has one or more *selectors*, which say where it applies, and
then declarations and nested rules in braces.

    #road, #rail {                        // either layer
      color: #888;
      [kind = "motorway"][zoom >= 6] {    // and both of these conditions
        width: linear(6: 1, 18: 24);
      }
    }

| Condition | Holds if |
|-|-|
| `#road` | the feature is in that layer |
| `[bridge]`, `[!bridge]` | it has the attribute, with any value, or lacks it |
| `[kind = "a"]`, `[lanes = 2]`, `[toll = true]` | the attribute has that type and value |
| `[kind != "a"]` | `=` doesn't hold, which includes lacking the attribute |
| `[lanes < 3]`, and `<=`, `>`, `>=` | the attribute is a number, and compares so |
| `[zoom >= 6]`, with any of the six comparisons | the zoom compares so |

A selector matches if all its conditions hold, and `*` has none. A rule matches if any of its
selectors does, and so does the rule that it's nested in.

### Which declaration wins
A selector's rank is three counts: its **layer** conditions, its **attribute** conditions and its
**zoom** conditions. Every condition counts as it's written, even a repeated one. A rule's rank is
that of its highest-ranked selector that matches, plus the rank of the rule that it's nested in. So
`width` above has rank 1,1,1.

A declaration matches where its rule does, unless it [has no value](#values-from-attributes) there.
For each property, among the declarations that match:

1. The one with the most layer conditions wins.
2. If those tie, the one with the most attribute conditions.
3. If those tie, the one with the most zoom conditions.
4. If those tie, the one that's later in the file.

### Properties
There are no defaults: a property is printed only if a declaration of it matches.

| Property | Value |
|-|-|
| `color`, `casing-color`, `fill`, `label-color` | a color: `#f80`, `#ff8800`, either with alpha digits, or a CSS name such as `orange` |
| `width`, `casing-width`, `dash`, `label-size` | a number, 0 or more |
| `opacity` | a number from 0 to 1 |
| `z-index` | a whole number |
| `cap` | `"butt"`, `"round"` or `"square"` |
| `icon`, `label` | any text |
| `visible` | `true` or `false` |

### Expressions
A value can use `zoom`, arithmetic, comparisons of numbers, and these functions.

| Function | Gives |
|-|-|
| `step(5: a, 10: b, …)` | the value of the last stop at or below the zoom |
| `linear(5: a, 10: b, …)` | a number or color on a straight line between the stops |
| `exponential(base, 5: a, 10: b, …)` | the same, but each zoom level changes it `base` times as much as the one before |
| `mix(a, b, share)` | the number or color that's a share, from 0 to 1, of the way from a to b |
| `if(condition, a, b)` | a or b, and only that one is worked out |
| `min(a, b)`, `max(a, b)`, `pow(a, b)`, `round(a)` | the usual, with halves rounded away from 0 |
| `join(a, …)` | one or more texts or numbers, run together as text |
| `first(a, b, …)` | the first that has a value, of two or more of one type |
| `text(name)` | a string attribute as it is, `true` or `false`, or a number by its exact digits, rounded to three places with halves away from 0 |
| `number(name)` | a number attribute, or a string of digits such as `"2"`, `"03"` or `"-1.5"` |
| `color(name)` | a string attribute that's exactly a color as a stylesheet writes one |

Stops go up in zoom. A curve keeps its first value below them, and its last above them. Arithmetic
is in 64-bit floating point, and a property's value is rounded to three places, as is a number that
becomes text.

When colors blend, each of red, green and blue is a weighted average, where a color's weight is its
share times its alpha. So `linear(10: transparent, 12: white)` is `#ffffff80` at zoom 11. Alpha goes
by the shares alone, and so do the others if both weights are 0. Only the result is rounded, with
halves up.

A value that reads no attribute is worked out as the stylesheet is read, at every zoom that its
selectors allow. So a division by zero or a negative width is reported like a syntax or type error,
whichever zoom and features you ask about, and in any argument of `first`. The first mistake stops
the run:

    $ cat examples/mistake.style
    #road { width: 2 * red }

    $ out/mapstyle check examples/mistake.style examples/town.json
    examples/mistake.style:1:20: type error: `*` needs a number, but this is a color
      | #road { width: 2 * red }
      |                    ^

The selectors allow a zoom if some one layer meets the layer and zoom conditions of the value's
rule, and of all the rules around it. So this width is worked out only from zoom 14 up:

    #road[zoom >= 10], #rail[zoom >= 14] { #rail { width: zoom - 14 } }

Conditions on attributes rule out no zoom, even if they contradict each other. So
`[toll] { [!toll] { width: -1 } }` is refused, though it can never match.

### Values from attributes
An attribute has *no value* if it's missing, can't be read as asked, or is a number too large for
floating point. Whatever needs it then has none either. `if` needs only its condition and the chosen
branch, and a curve only the one or two stops that give its value at that zoom.

If a declaration names any attribute, it isn't worked out as it's read. Its syntax and types are
still checked, and these four are still mistakes: stops out of order, a stop that isn't a zoom
level, a base of 0 or less, and a written number that's too large. Any other value error in it, such
as a division by zero, gives no value, and `first` can pass over that. A final result outside the
property's range gives no value too.

Where a declaration has no value it doesn't match, for `resolve` or for `check`, so the best
remaining one wins. Reading an attribute adds nothing to its rank. If it would have won, `resolve`
may count that feature in a warning on standard error. A missing attribute alone gets no warning.
The feature is counted if any of these holds:

- It has every attribute that the value names.
- It has one that can't be read as asked, anywhere in the value, even in a branch that isn't chosen.
- The value can be worked out, but is outside the property's range.

### Grammar

    stylesheet  = rule*
    rule        = selector ("," selector)* "{" (declaration | rule)* "}"
    selector    = "*" | "#" name filter* | filter+
    filter      = "[" ("zoom" comparison ZOOM | "!" name | name (comparison constant)?) "]"
    comparison  = "=" | "!=" | "<" | "<=" | ">" | ">="
    constant    = "-"? NUMBER | STRING | "true" | "false"
    name        = NAME | STRING
    declaration = PROPERTY ":" expression ";"        (the ";" is optional before "}")
    expression  = sum (comparison sum)?
    sum         = product (("+" | "-") product)*
    product     = operand (("*" | "/") operand)*
    operand     = "-" operand | "(" expression ")" | "zoom" | NUMBER | STRING | COLOR | "true" | "false"
                | ("step" | "linear") "(" stops ")" | "exponential" "(" NUMBER "," stops ")"
                | ("text" | "number" | "color") "(" name ")"
                | FUNCTION "(" expression ("," expression)* ")"
    stops       = ZOOM ":" expression ("," ZOOM ":" expression)*

A NAME has ASCII letters, digits, `_` and `-`. Quote any other, as in `["addr:city"]`, and an
attribute that's called `"zoom"`. A NUMBER is like `12` or `0.5`, and a constant's `-` has to touch
it. A ZOOM is a NUMBER from 0 to 22 with no decimal point, and a STRING is as in JSON. Comments are
`// …` and `/* … */`. Rules nest to any depth, and expressions to 200 levels.

## What `check` lists
`check` tries every feature at every zoom, and prints its entries in the stylesheet's order. It goes
by the features that you supply, so others might still need a declaration that it lists.

| A declaration is | If | It's listed |
|-|-|-|
| *overridden* | it matches somewhere, and loses everywhere it matches | always |
| *unmatched* | it matches nowhere | with `--unmatched` |
| *redundant* | it wins somewhere, and wherever it wins, the runner-up gives the same value as `resolve` prints it | with `--redundant` |

The runner-up is the best of the other declarations of that property that match there. Where there's
none, nothing is repeated. The last line counts the redundant ones only with `--redundant`.

You can delete any of the overridden and unmatched declarations, and no supplied feature will
change. You can also delete the whole list at once, so a redundant declaration is left out if it
can't go along with the others. In `width: 1; width: 1` the first is listed as overridden, and the
second has to stay. If you delete only some of what `--redundant` lists, one that you kept may take
a redundant one's place, with a different value.

Bad data can make a good declaration look useless. So an entry of any kind ends with "check the data
first" if `resolve` would [warn](#values-from-attributes) about that declaration at some zoom. That
line names the earliest feature that's counted at any zoom, and that feature's lowest such zoom.

## Exit codes
The exit code is 0 for success, 1 if `check` listed something, 2 for a mistake in a file or on the
command line, and 3 if the report couldn't be written. A closed pipe, as with `| head`, gives 141.
A warning about bad data doesn't change it.

## What's proved and what's tested
### Proved
The compiler proves these for every stylesheet and every list of features. The proofs take three
things as given: what was read from the files, each expression's value, and each property's range.

- **Matching.** A selector matches exactly when the table of conditions says so, and numbers are
  compared by their exact digits. Its rank counts each condition once, under its own kind.
- **The winner.** A property is set exactly when some declaration of it matches: its rule matches,
  and it has a value. The one with the highest rank wins, counting inherited conditions, and the
  later one wins a tie. No other feature affects the result.
- **Warnings.** Given which attributes a value reads, and which of them can be read as asked, a
  feature is counted exactly when the declaration has no value for it but would have won, and one of
  the [three cases](#values-from-attributes) holds. The count and the first such feature are right.
- **What `check` lists.** A declaration is listed as overridden exactly when it matches somewhere
  and wins nowhere. With `--unmatched`, it's listed as unmatched exactly when it matches nowhere.
  Only `--redundant` adds other entries, and each of those is redundant. A declaration is listed at
  most once, in the stylesheet's order.
- **Bad data behind an entry.** For each entry, `check` finds a feature exactly when one counts in a
  warning about that declaration at some zoom. It finds the earliest, at its lowest such zoom.
- **Deleting.** No supplied feature changes at any zoom if you delete any of the overridden and
  unmatched declarations, or if you delete everything that `check` lists, with any options. Both
  promises are in src/deleting.stet.
- **No later failure.** A declaration that reads no attribute has a value in its property's range
  wherever its rule matches. Working out a report or the warnings always ends and doesn't crash,
  whatever the attributes are.
- **Types.** An expression passes the type check exactly when it follows the typing rules, which
  are written out as `type_of` in src/expressions.stet. Working it out then doesn't crash, and any
  value that it gives has that type.
- **Allowed zooms.** The zooms that are found for a rule are exactly those at which some one layer
  gets through it and all the rules around it.
- **Places.** In a stylesheet whose lines end in line feeds, lines and columns are counted correctly
  for a mistake, and for the first line of an entry of `check`. The entry points at a mention of its
  property's name.

The proofs that nothing crashes assume that there's enough memory, that no rank reaches 2^63, and
that an expression's 200 levels fit on the stack.

### Checked as it runs
A bug that broke one of these would stop the program while it reads the files: that a number's
digits are in normal form, that declarations are stored in the order of the text, that a rule's
parent comes before it, and that a value that's worked out on loading needs no attribute.

A value that reads an attribute is checked against its property's range on every call, and it's
proved that none gets past that check.

### Only tested
Most of these are tested on examples, and on random input that's compared with a separate slow
model.

- **Reading both files.** The text becomes the right rules, nesting, attributes, numbers and
  expressions, however its lines end, and no input crashes that. Deleting a declaration from the
  text does what taking it out of the loaded stylesheet does.
- **The values of expressions, and each property's range.** That includes where an expression has no
  value, and that 200 levels fit on the stack. The model blends by the same formula as the program,
  so curves and blends of colors are also compared with exact fractions.
- **Reading attributes.** The attributes that a value names are all found, and each is read rightly
  as text, a number or a color, or found to be unreadable.
- **That `--redundant` misses nothing.** It leaves out a redundant declaration only if that can't be
  deleted with the others.
- **Where mistakes are found.** A mistake is blamed on the right spot, and a value is never refused
  for a zoom that its selectors don't allow.
- **The rest of what's printed.** That's the lines of `resolve` and its warnings, and the indented
  lines and the summary of `check`, including "check the data first". It's also that an entry points
  at the right mention of its property.
- **The command line.** Its options, its output and its exit codes are tested on examples, which
  include every run on this page.

## Speed
Time grows with the number of features times the size of the stylesheet. Nesting helps, since the
rules inside one that doesn't match cost little. `check` tries all the zooms just once for features
that look alike to the stylesheet, and keeps each such group in memory. It still works out a value
that reads an attribute for each feature, and at all 23 zooms if it has `zoom` or a curve. These
times are for 100,000 features.

| Stylesheet | `resolve` | `check` |
|-|-|-|
| 5,000 declarations, nested by layer and kind as in test/large.sh | 2 s | 2 s |
| 5,000 rules that aren't nested, with 5,000 kinds of feature | 30 s | 1 minute |
| the same, but each feature fits a different half of the rules | 25 s | about 13 minutes and 4 GB, estimated from shorter runs |
| 200 declarations in 50 rules by kind, with labels and widths by lanes | 1 s | 1 s |
| 200 labels that apply to every feature | 2.5 s | 1.5 s |
| the same, but 50 are curves that read an attribute | 2 s | 10 s |
| 200 rules, where 12 labels each read an attribute that's missing at random | 1.5 s | 9 s |

The search for bad data makes `check` take two to three times as long if most declarations are
listed and lack a value for most features. `--redundant` can take far longer, since it compares
values from attributes for each feature at each zoom. With 200 rules like
`#place[pop >= 1000] { label: text(name) }`, it took 28 s, against 1.4 s without.
