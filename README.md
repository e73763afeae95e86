# splitjoin

This is a Stet package for people who write editor commands. It switches the bracketed list at the cursor between one line and one item per line. It can also fit that list, and the lists in it, to a width.

    draw([sun, {          draw([
      x: 1          ⇄       sun,
    }, "a, b"])             {
                              x: 1
                            },
                            "a, b",
                          ])

It has no parser, so it works in most languages. You declare a language's brackets, separators, strings and comments, and pass in the text and the cursor. You get back the list's replacement and the cursor's new position.

## Try it
Make a program and add the package to it. DIR is the full path of this folder.

    stet new program tool empty
    cd program
    stet add DIR local/splitjoin

Put this in src/main.stet. It declares a little of Python, and toggles the list that has the cursor on its `x`.

```stet
import local/splitjoin { Brackets, Notation, Quotes, Syntax, toggle }

fn main() {
  syntax = Syntax(Notation {
    brackets: [
      Brackets {
        open: "(",
        close: ")",
        trailing: :when_split,
        is_lone_trailing_meaningful: true,
        item_separators_after: ["lambda"],
      },
      Brackets { open: "[", close: "]", trailing: :when_split },
    ],
    strings: [Quotes { open: `"`, close: `"` }],
    line_comments: ["#"],
  })

  text = "point = (x, [y, z])"
  change = toggle(syntax, text, 9, indent: "  ") catch refusal {
    Log.line("{refusal}")
    return
  }

  Console.print(change.apply(text))
  Console.print("{change.cursor}")
}
```

`stet run` prints the changed text, and then the new cursor, which is still on the `x`:

    point = (
      x,
      [y, z],
    )
    12

Toggling again at that cursor joins the list. demo/main.stet has fuller notations for JavaScript, Python and Lisp to start from.

## What is proved and what is only tested
In short, it's proved that a change keeps the list's tokens, apart from a trailing separator, and touches nothing outside the list. It's only tested that the package reads your text correctly, and that the new layout is the right one.

### Proved
These rules hold of all four calls, for any notation, text, cursor and width. In a fit they hold of the nested lists too. src/rules.stet has their exact words.
- An edit covers one list, from its opening bracket to the matching closing one. The text on both sides stays as it was.
- The list keeps its tokens, whole and in order, so no string changes and no line comment takes in code. Only a trailing separator can come or go.
- A list gains a trailing separator only if it's split under `:when_split` and no marker bars one. It loses one only if it's joined under `:when_split`, or if its pair is `:never_written`.
- If you declare a lone trailing separator meaningful, a one-item list never gains or loses one. Nor does a list with an `item_separators_after` marker before its first separator.
- Inside an item, white space changes only if it has a line break, and it keeps one. The exception is a list that a fit joins, where it becomes one space if you've declared that a break is only space.
- No list is joined if one of its own comments [stops a join](#refusals).
- A cursor on a token ends up on the same byte of it, unless that's a separator that was removed.
- Every call ends.

These rules hold of particular calls:
- A toggle chooses to join exactly when the list has a line break outside its items and comments, and no two of its items share a line.
- A join leaves line breaks only inside items and block comments.
- Once a list has been read, a call is refused with `comment_in_the_way` exactly when it's a join, or a toggle that would join, and a comment stops it. The only other refusal is then `would_change_tokens`.
- With `trailing_holds_open`, a list that's held open keeps its separator, unless its pair is `:never_written`.

### Checked on every call
Each call scans its changed text again. It's refused with `would_change_tokens` unless the new cursor is in a list that starts at the same place and has the tokens that were written, in the same items. It's proved that no edit is returned without passing this check. A fit also checks each nested list and its white space, and the rules above hold of a fit's changed text because of that check.

A few other checks would panic, and only a bug in the package could fail them. They check that the list reaches as far as the cursor, that the replacement is UTF-8, that a fit chooses its shapes at most three times, and that some indexes are in range. No proof rules out such a panic.

### Only tested
- **How the text is read is only tested,** and every proved rule relies on it. That covers what a token, a string, a comment or an item is, which list the cursor chooses, and the positions in refusals. The tests compare these with a separate plain reader, on random and broken text in random notations. They also write strings and JavaScript-like code by their grammars, and check that those come through whole.
- **Where the line breaks go is only tested.** In the proved rules, "split" only names the shape that was chosen. The plain reader checks that each item gets a line, that blank lines stay, that a trailing separator does come or go when it should, and that two tokens keep a space where they need one.
- **Indentation is only tested,** against a printer of random trees and a plain model of mixed tabs and spaces. Examples test where a cursor in white space goes.
- **A fit's choices are only tested.** That covers finding the nested lists, giving each its own pair's settings, measuring lines, and splitting the lists that are too wide or held open. The tests compare these with a slow fit, and check that a second fit changes nothing.
- **That a call works when it should is only tested.** The tests check that ordinary lists aren't refused with `would_change_tokens`, that `Syntax` refuses the right notations and keeps all that the others declare, and that very large texts work.

To run the checks, use `stet prove --thorough` and `stet test --thorough --scripts`. One of the scripts follows the steps in "Try it", and runs the tests in tests/ from that new program. slow/outside_proofs.sh proves the claims again in such a program, and is run by hand.

## Reference
### Calls
| Call | What it does |
|-|-|
| `Syntax(notation)` | Checks a notation. It fails if a marker is empty, holds white space or has two meanings. |
| `split(syntax, text, cursor, indent)` | Gives each item its own line. `indent` is spaces or tabs, and four spaces if left out. |
| `join(syntax, text, cursor)` | Takes out the line breaks between items. Those inside an item stay, so a nested list keeps its shape. |
| `toggle(syntax, text, cursor, indent)` | Joins a list that has a line break of its own, if no two of its items share a line. It splits any other. |
| `fit(syntax, text, cursor, indent, width, tab_width, trailing_holds_open)` | Joins a list and all those in it, and splits the ones that don't fit. `width` is optional. If left out, `tab_width` is 4 and `trailing_holds_open` is off. |

The last four work on the innermost list that holds the character at the cursor, counting its brackets. They return an `Edit`: put its `replacement` in place of the bytes from `start` up to `end`, or call `apply`, and move to its `cursor`. All positions are byte offsets in UTF-8. Pass the text from the top of the file, or from a line that's outside any string or comment and doesn't begin with a division.

### Refusals
A call that can't change the list fails with a `Refusal`.

| Refusal | What it means |
|-|-|
| `bad_cursor` | The cursor is outside the text, or in the middle of a character. |
| `no_list` | The cursor isn't in a list. |
| `unclosed(at)` | The list, or a list, string or comment in it, begins there and never ends. |
| `mismatched(at)` | The closing bracket there isn't the one that was expected. |
| `comment_in_the_way(at)` | The first comment that stops a join begins there. |
| `would_change_tokens` | The list would be read differently in its new shape. |

A line comment between items stops a join, as it would swallow code. So does a block comment that begins on the line where the item or separator before it ends, and is followed by a line break and then an item, passing over other comments. Otherwise the one after `width, /* in mm */` would come to describe the next item.

### Declaring a notation
| Field | What it declares |
|-|-|
| `brackets` | Pairs of `open` and `close`, with the next seven fields. A marker may be a word, such as `end`. |
| – `separators` | `[","]` if left out. With `[]`, white space separates items. |
| – `trailing` | The comma after the last item: `:keep` (the default), `:when_split` or `:never_written`. |
| – `trailing_barred_by` | Markers such as `...` or `for`. If one is in any item, outside nested lists, strings and comments, a split adds no trailing comma. One that's already there stays or goes as usual. |
| – `is_lone_trailing_meaningful` | That `(a,)` isn't `(a)`, so a one-item list stays whichever it is. |
| – `item_separators_after` | Markers such as `lambda`, which may give an item separators of its own. They're matched as barring markers are. If one comes before the list's first separator, and the pair `is_lone_trailing_meaningful`, a trailing separator is never added or removed. They do nothing else. |
| – `is_padded` | That a joined list is written `{ a, b }`. |
| – `is_break_only_space` | That a line break inside an item is only space, as in a wrapped sum, so a fit may take it out. Otherwise it may end a statement, and stays. The innermost list around the break decides, and only a fit uses this. |
| `strings` | `open`, `close`, an `escape` (`\` if left out, or the same as `close` if that's escaped by doubling), an `interpolation` such as `${` and `}`, and a `reach`: `:one_line` (the default), `:many_lines` or `:one_character`. |
| – `interpolation` | Its `open` and `close`, and whether its code `has_line_comments`. If so, one runs to the end of its line, and nothing in it opens or closes anything. It's still part of the string, so it never changes or stops a join, and it leaves a one-line string unclosed. |
| – `only_after` | Markers that the quote has to follow, such as `(`, `,`, `=` and `return` for a regular expression's `/`. It then opens a string only if the code before it, passing over white space and comments, ends with one, or if there's no code before it. Elsewhere it's plain code. Interpolated code counts from its own start. |
| – `inner_pair` | An `open` and a `close`, such as `[` and `]`, between which the closing quote doesn't close the string. The pair doesn't nest, and the escape works in it. |
| `line_comments`, `block_comments` | Their markers, and whether a block comment `nests`. |
| `escapes` | What makes the next character ordinary outside strings, such as Lisp's `#\`. |
| `ordinary` | Code that only looks like a marker, such as `->` where `>` closes a list. |

No marker matches a part of a word, even in a string or a comment. One in `only_after` may also be a bracket or a separator.

### Fitting to a width
    x = f([10,            x = f(
      20], g(a +            [10, 20],
        b, c))       →      g(a + b, c),
                          )

That's `fit(syntax, text, 5, indent: "  ", width: 20)`, in brackets that are `:when_split` and `is_break_only_space`. demo/main.stet shows another. A fit chooses its list and refuses as a split does. It gives a shape to that list and every list in it, and the `Edit` has the chosen one's `shape`, even if no text changes.

1. A list is split if it holds, at any depth, a line comment, a block comment that stops a join, an escaped line break, a line break in a string or a block comment, or one inside an item that isn't declared to be only space. So is one that's held open, as below, or has such a list in it. Every other list starts out joined.
2. While a line is wider than the width, the widest joined list on it is split, or the first of those that tie. A list with no item is passed over. A line with no list left to split stays too wide.

So with no width a fit joins all the way down, and with 0 or less it splits all the way down. Fitting again at the new cursor, with the same settings, changes nothing.

Each list follows its own pair's settings. A joined one is written as a join writes it, and the white space around a line break in an item becomes one space. A split one is written as a split would write it from your text, so it keeps its blank lines and its items' line breaks. Where those are only space, the lines that they begin line up with the item's first.

A line is measured as it would stand in the changed text, with any added separator and whatever is before and after the list. Each character is one column, and a tab is `tab_width` wherever it is. A line comment doesn't count, nor does white space before it or at the line's end. A line that's exactly as wide as the width fits.

### Holding a list open
    f(a, [1, 2,], (b,         f(
      c))                       a,
                                [
                          →       1,
                                  2,
                                ],
                                (b, c),
                              )

That's `fit(syntax, text, 2, indent: "  ", trailing_holds_open: true)`. With that setting, a list is held open if the last thing before its closing bracket is any of its own separators, passing over white space and comments. Its line breaks don't matter. A list with no item is never held open, nor is a one-item list whose pair `is_lone_trailing_meaningful`.

A held list starts out split, at any width or none, and so does each list around it, out to the chosen one. Those inside it or beside it are fitted as usual, and each list is still written by its own pair's settings.

Those settings can add or remove the separator itself. So that a second fit changes nothing, a fit then chooses again, holding open the lists that its result would hold:
- Under `:when_split`, a list that's split gains a comma, and is held open from then on, even at a greater width, until you delete the comma. A list beside it that gains none is joined if it then fits.
- Under `:never_written`, a comma that's removed can't keep its list open, so `[a, b,]` becomes `[a, b]` if that fits. A list around it that was split and gained a comma stays split.

### Mixed tabs and spaces
An item's later lines move with its first. The text can't say how wide a tab is, so a split, a join and a fit follow a simple rule for a later line where neither its indentation nor that of the item's first line begins with the other:
- It has no say in how far the item moves.
- It gains or loses, at the end of its indentation, the white space that the item's other lines do. If it can't, it stays.
- Blank lines and those after an escaped line break still stay.

A join has one rare exception, which NOTES.md describes.

### Speed
A call takes time in proportion to the text and its replacement. In bench/main.stet, a list at the end of an 11 MB file takes about 0.4 s, and one of a million items about 0.5 s. A fit of 100,000 short lists takes about 0.4 s, as items or as a chain of calls, and one of 1,000 levels less. With `trailing_holds_open` it may choose the shapes up to three times, and that chain takes about 0.6 s. A fit may read a line's indentation once for each list around it.

## Limits
The package knows only what you declare, so it can read your text differently from your language:
- The commas in `lambda a, b: c`, in `[k for k, v in pairs]` or in an undeclared `Map<K, V>` are read as separators. Under `:keep` that only costs an odd line break. Under `:when_split` a split can add a comma where none belongs, unless a marker such as `for` or `lambda` bars it.
- Those commas also make one item look like two. So `(lambda a, b: c,)` can lose its meaningful comma, unless `lambda` is in `item_separators_after`. The text can't say where that item ends, so `(lambda a: a, b,)` then keeps its comma too.
- The rule for `/` is a guess. In `if (a) /,/.test(b)` the literal follows a `)`, so it's read as code, and a change to the list around it can break it. It also errs the other way: if `!` is a marker to follow, TypeScript's `a! / 2` opens a string. The longer marker wins, so `//` and `/*` still open comments.
- Here-documents can't be declared. One is read as code, so a change to a list that holds it can break it.
- Preprocessor lines are read as code, so a join can put an `#ifdef` behind an item, and a split can give an `#endif` a comma.
- An interpolation's doubled opening, such as the `{{` of a Python f-string, can't be declared.
- A bracket that's left open in interpolated code keeps its string open. Where `<` and `>` are brackets, `${a < b}` hides the lists below it.
- White space is only space, tab, CR and LF, and a lone CR ends no line. A form feed or a no-break space is code, so it can be an item and gain a comma.

Some changes can break code, or look wrong, even when the text is read correctly:
- A fit can break code whose blocks share their brackets with lists that need a trailing comma, as Go's do.
- A join can remove a trailing comma that's still needed before a comment of many lines.
- A line after an escaped line break doesn't move with its item.
- A line that's left of the rest of its item, and no deeper than the list's own line, doesn't move, unless it's a closing bracket that's level with that line. Deeper lines still do, so the item's nesting can be lost.
- Joining items that are each wrapped makes a staircase, as each begins on the last line of the one before.
- A fit counts every character as one column, even a wide one such as `界` or a combining accent. A line with wide characters can fit and still look too wide.
