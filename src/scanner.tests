import ./notation { BlockComment, InnerPair, Interpolation, Notation, Quotes }

const scanned_notation = Notation {
  brackets: [
    Brackets { open: "(", close: ")" },
    Brackets { open: "[", close: "]", separators: [";"] },
    Brackets { open: "[[", close: "]]" },
    Brackets { open: "<", close: ">" },
  ],
  strings: [
    Quotes { open: "'", close: "'" },
    Quotes { open: "'''", close: "'''", reach: :many_lines },
    Quotes { open: "r'", close: "'", escape: none },
    Quotes { open: "$", close: "$", escape: "$" },
  ],
  line_comments: ["//"],
  block_comments: [
    BlockComment { open: "/*", close: "*/" },
    BlockComment { open: "#|", close: "|#", nests: true },
  ],
  escapes: [`\`],
  ordinary: ["->"],
}

// Lists the tokens, each with its kind unless it's code or a string.
fn tokens(text: Str, declared: Notation = scanned_notation) -> Text {
  syntax = Syntax(declared)
  var scanner = Scanner(syntax, text, 0), shown = List<Text>()
  while scanner.next() is some(token) {
    kind = if token.kind is :code | :string { "" } else { "{token.kind.name}:" }
    shown.push("{kind}{text[token.start..token.end]}")
  }

  shown.join(" · ")
}

test tokens {
  " \n"             => ""
  "f(é+1, b)"       => "f · opener:( · é+1 · separator:, · b · closer:)"
  "[a,b;]"          => "opener:[ · a · , · b · separator:; · closer:]"
  "[a[b]]"          => "opener:[ · a · opener:[ · b · closer:] · closer:]"
  "[[a]]"           => "opener:[[ · a · closer:]]"
  "(])"             => "opener:( · mismatched:] · mismatched:)"
  "<a->b>"          => "opener:< · a · -> · b · closer:>"
  `'(\', //' a`     => `'(\', //' · a`
  `r'\' for'\''`    => `r'\' · for · '\''`
  "$a$$b$"          => "$a$$b$"
  "'a\nb"           => "unclosed:'a · b"
  "'a\\\r\nb'"      => "'a\\\r\nb'"
  "'''a\n')'''"     => "'''a\n')'''"
  "'''a\\"          => "unclosed:'''a\\"
  "a// (' \r\nb"    => "a · line_comment:// ('  · b"
  "/* /* */ a"      => "block_comment:/* /* */ · a"
  "#| #| |# ( |# a" => "block_comment:#| #| |# ( |# · a"
  "/*/"             => "unclosed:/*/"
  `\( \é \`         => `\( · \é · \`
}

test "the expected closing bracket isn't found in a part of a longer one" {
  worded = Notation {
    brackets: [Brackets { open: "do", close: "end" }, Brackets { open: "if", close: "endif" }],
  }

  expect tokens("do endif", worded) == "opener:do · mismatched:endif"
}

test "a quote that doesn't hold one character is just code" {
  rust = Notation {
    brackets: [Brackets { open: "(", close: ")" }],
    strings: [Quotes { open: "'", close: "'", reach: :one_character }],
  }

  expect tokens(`'(' 'é' ' ' '\'' '\u{2c}'`, rust) == `'(' · 'é' · ' ' · '\'' · '\u{2c}'`
  expect tokens("('a,'b)", rust) == "opener:( · ' · a · separator:, · ' · b · closer:)"
  expect tokens("'\n'", rust) == "' · '"
}

const interpolating = Notation {
  ..scanned_notation,
  strings: [
    Quotes { open: "$", close: "$", interpolation: Interpolation { open: `\(`, close: ")" } },
    Quotes { open: "'", close: "'", reach: :one_character },
  ],
}

test "a string holds the code and the strings that are interpolated in it" {
  string = each(`$a \(f($, \($)$)$) + 1), b$`, `$\(')' /* ) */ \) $,$ // )$`, `$\\($`)

  expect tokens(string + " x", interpolating) == string + " · x"
  expect tokens("$\\(a$\nx", interpolating) == "unclosed:$\\(a$ · x"
}

test "interpolated code doesn't end in a part of a word" {
  worded = Notation {
    brackets: [Brackets { open: "do", close: "end" }],
    strings: [
      Quotes { open: "'", close: "'", interpolation: Interpolation { open: "%", close: "end" } },
    ],
  }

  string = each("'% send ' ' end'", "'% ends ' ' end'", "'% do send end ' ' end'")
  expect tokens(string + " x", worded) == string + " · x"
}

test "no marker inside a string or a block comment is found in a part of a word" {
  worded = Notation {
    brackets: [],
    strings: [
      Quotes {
        open: "say",
        close: "end",
        interpolation: Interpolation { open: "do", close: "od" },
      },
      Quotes { open: "'", close: "'", escape: "not" },
    ],
    block_comments: [BlockComment { open: "=pod", close: "=cut", nests: true }],
  }

  string = each("say send ends end", "say undo done end", "'not''", "'knot'")
  expect tokens(string + " x", worded) == string + " · x"
  comment = each("=pod =cutlery =cut", "=pod =podium =cut")
  expect tokens(comment + " x", worded) == "block_comment:{comment} · x"
}

test "strings can be nested to any depth" {
  string = `$\(`.repeat(50_000) + ")$".repeat(50_000)
  expect tokens(string, interpolating) == string
}

const contextual = Notation {
  ..scanned_notation,
  strings: [
    Quotes {
      open: "$",
      close: "$",
      interpolation: Interpolation { open: "#<", close: ">" },
      only_after: ["=", "/-", "<-"],
      inner_pair: InnerPair { open: "[", close: "]" },
    },
  ],
}

test "a marker to follow may cover several tokens, but no comment" {
  expect tokens("<- $a b$", contextual) == "opener:< · - · $a b$"
  expect tokens("< - $a", contextual) == "opener:< · - · $ · a"
  expect tokens("/**/- $a", contextual) == "block_comment:/**/ · - · $ · a"
  expect tokens("= // x\n$a b$", contextual) == "= · line_comment:// x · $a b$"
}

test "interpolated code counts from its own start" {
  string = each("$#< /**/ $>$ >$", "$#<- $ >$", "$#<$a$ $ >$")
  expect tokens(string + " x", contextual) == string + " · x"
}

test "an inner pair doesn't nest, may hold interpolated code, and has to be closed" {
  string = each("$[[$]$", "$[#<[]>$]$", "$]$")
  expect tokens(string + " x", contextual) == string + " · x"
  expect tokens("$[$ a\nx", contextual) == "unclosed:$[$ a · x"
}
