# splitjoin

A Stet package for an editor command that switches the bracketed list at the cursor between one line and one item per line. It has no parser, so it works in most notations. You declare the brackets, separators, strings and comments.

    draw([sun, {          draw([
      x: 1          ⇄       sun,
    }, "a, b"])             {
                              x: 1
                            },
                            "a, b",
                          ])

## Using it
Add it with `stet add DIR local/splitjoin`, where DIR is this folder.

```stet
import local/splitjoin { Brackets, Notation, Quotes, Syntax, toggle }

fn main() {
  syntax = Syntax(Notation {
    brackets: [
      Brackets { open: "(", close: ")", trailing: :when_split, is_lone_trailing_meaningful: true },
      Brackets { open: "[", close: "]", trailing: :when_split },
    ],
    strings: [Quotes { open: `"`, close: `"` }],
    line_comments: ["#"],
  })

  text = "point = (x, [y, z])"
  change = toggle(syntax, text, 9, indent: "  ") catch refusal {
    Log.line("{refusal}")
    return
  }

  Console.print(change.apply(text))  // Prints "point = (\n  x,\n  [y, z],\n)".
  Console.print("{change.cursor}")  // Prints 12, which is still the x.
}
```

demo/main.stet has notations for JavaScript, Python and Lisp to start from.

| Call | What it does |
|-|-|
| `Syntax(notation)` | Checks a notation. It fails if a marker is empty, holds white space or has two meanings. |
| `split(syntax, text, cursor, indent)` | Gives each item its own line. `indent` is spaces or tabs, and four spaces if left out. |
| `join(syntax, text, cursor)` | Takes out the line breaks between items. Those inside an item stay. |
| `toggle(syntax, text, cursor, indent)` | Joins a list whose items each have a line, and splits any other. |

The last three work on the innermost list that holds the character at the cursor, counting its brackets. They return an `Edit`: put its `replacement` in place of the bytes from `start` up to `end`, or call `apply`, and move to its `cursor`. All positions are byte offsets in UTF-8. Pass the text from the top of the file, or from a line that's outside any string or comment.

They fail with a `Refusal`: `bad_cursor`, `no_list`, `unclosed(at)` or `mismatched(at)` for a list that can't be read, `comment_in_the_way(at)` if a line comment would swallow code, or `would_change_tokens` if the new shape would be read differently.

## Declaring a notation
| Field | What it declares |
|-|-|
| `brackets` | Pairs of `open` and `close`, with the next four fields. A marker may be a word, such as `end`. |
| – `separators` | `[","]` if left out. With `[]`, white space separates items. |
| – `trailing` | The comma after the last item: `:keep` (the default), `:when_split` or `:never_written`. |
| – `is_lone_trailing_meaningful` | That `(a,)` isn't `(a)`, so a one-item list stays whichever it is. |
| – `is_padded` | That a joined list is written `{ a, b }`. |
| `strings` | `open`, `close`, an `escape` (`\` if left out), an `interpolation` such as `${` and `}`, and a `reach`: `:one_line` (the default), `:many_lines` or `:one_character`. |
| `line_comments`, `block_comments` | Their markers, and whether a block comment `nests`. |
| `escapes` | What makes the next character ordinary outside strings, such as Lisp's `#\`. |
| `ordinary` | Code that only looks like a marker, such as `->` where `>` closes a list. |

It knows only what you declare. A regular expression literal or a here-document is read as code. The commas in `lambda a, b: c`, in `[k for k, v in pairs]` or in an undeclared `Map<K, V>` are read as separators. That only costs an odd line break under `:keep`, but under `:when_split` it can add a comma where none belongs.

A call takes time in proportion to the text and its replacement. In bench/main.stet, a list at the end of an 11 MB file takes about 0.4 s, and one of a million items about 0.5 s.

## How it's checked
**Proved,** each for one step, given the tokens and items that were found:
- The list's tokens are written whole and in order, and nothing else is written but white space, as long as the indentation and the space between tokens were white space.
- The trailing comma's step touches nothing but separators. It changes nothing in a one-item list whose comma is declared meaningful.
- The layout refuses a join exactly when one of the list's own gaps follows a line comment. It never refuses a split, and puts a line break in each such gap.
- A cursor on a token ends up on the same byte of that token, unless that's a comma that was removed.
- `apply` leaves the text before `start` and after `end` as it was.

**Checked on every call:** the changed text is scanned again. The call is refused unless the new cursor is in the same list, with the same tokens and items, apart from the trailing comma. Some indexes are checked at run time too, where only a bug in the package could fail.

**Only tested:** scanning, finding the list and its items, indentation, and how the steps fit together. Besides examples, the tests compare the package with a printer of random trees, and check the rules in NOTES.md on random and broken text with a separate reader.
