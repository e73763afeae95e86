// Changes lists in a notation like JavaScript's, where a / may divide or begin a literal.
import random { Rng }
import ./support/calls { changed }
import ./support/notations { c_full, js_regexes }
import ./support/random_text { pick }

test "a regular expression comes through whole, in both directions" {
  expect changed(js_regexes, "s.split(^/,/, 2)", none) == "s.split(\n  ^/,/,\n  2\n)"
  expect changed(js_regexes, "s.split(\n  ^/,/,\n  2\n)", none) == "s.split(^/,/, 2)"
}

test "a regular expression may have an inner pair, an escape and a comment before it" {
  expect changed(js_regexes, `f(^/[/'(]/g, /* x */ /\/,/)`, none)
    == "f(\n  ^/[/'(]/g,\n  /* x */ /\\/,/\n)"
}

test "a division opens no regular expression" {
  expect changed(js_regexes, "f(^a / b, noreturn / 2, (c) / d)", none)
    == "f(\n  ^a / b,\n  noreturn / 2,\n  (c) / d\n)"
}

test "a regular expression hides no list and holds none" {
  expect changed(js_regexes, "t = /`/\nf(^a, b)", none) == "t = /`/\nf(\n  ^a,\n  b\n)"
  expect changed(js_regexes, "f(^`$\{s.split(/'/)}`, b)", none)
    == "f(\n  ^`$\{s.split(/'/)}`,\n  b\n)"
  expect changed(js_regexes, `t = /\d{1^,3}/`, none) fails :no_list
}

// The rest writes code by its grammar, so it knows what each / is without reading it.

// The lines of a string never move, so only the code in one is given line breaks.
fn random_gap(edit rng: Rng, is_in_string: Bool) -> Text {
  if is_in_string and rng.below(3) == 0 {
    comment = pick(edit rng, ["don't", "}", "`", "$\{", "(", ")", "/*", "=", `\`, ""])
    return " // {comment}{pick(edit rng, ["\n", "\n  "])}"
  }

  pick(edit rng, ["", " ", " /* = */ ", " /* a */ /**/ "])
}

fn random_literal(edit rng: Rng) -> Text {
  parts: List<Text> = [",", "'", "`", "(", "}", "]", "=", " ", `\/`, `\[`, "[/,]", "[[]", `[\]/]`]
  inside = List.filled_by(1 + rng.below(3), _ => pick(edit rng, parts))
  "/{inside.join("")}/{pick(edit rng, ["", "g"])}"
}

fn random_operand(edit rng: Rng, depth: Int, is_in_string: Bool) -> Text {
  match rng.below(6) {
    0 if depth > 0 => {
      arguments = List.filled_by(2, _ => random_code(edit rng, depth - 1, is_in_string))
      "g({arguments.join(",")})"
    }
    1 if depth > 0 =>
      "`, $\{{random_code(edit rng, depth - 1, true)}{random_gap(edit rng, true)}}, =`"
    2 | 3 => random_literal(edit rng)
    else => pick(edit rng, ["a", "noreturn", "éreturn", "'='", "x[0]"])
  }
}

fn random_code(edit rng: Rng, depth: Int, is_in_string: Bool) -> Text {
  var code = random_gap(edit rng, is_in_string) + random_operand(edit rng, depth, is_in_string)
  for _ in 0..if depth > 0 { rng.below(3) } else { 0 } {
    code.add(random_gap(edit rng, is_in_string))
    code.add(match rng.below(3) {
      0 => "/{random_gap(edit rng, is_in_string)}2"
      else => pick(edit rng, ["=", "=>", "&&", " return "])
        + random_code(edit rng, depth - 1, is_in_string)
    })
  }

  code
}

test "any code with regular expressions is one item, doesn't change, and hides no list below it" (
  seed: u32,
) {
  var rng = random.new(seed)
  for _ in 0..20 {
    above = random_code(edit rng, 2, is_in_string: false).trim_start()
    first = random_code(edit rng, 2, is_in_string: false).trim_start()
    second = random_code(edit rng, 2, is_in_string: false).trim_start()
    one_line = "{above}\nf^({first}, {second})"
    lines = "{above}\nf^(\n  {first},\n  {second}\n)"
    for ending in ["\n", "\r\n"] {
      expect changed(js_regexes, one_line.replace("\n", ending), none)
        == lines.replace("\n", ending)
      expect changed(js_regexes, lines.replace("\n", ending), none)
        == one_line.replace("\n", ending)
    }
  }
}

test "a quote may follow a string's closing quote, but an escaped line break isn't passed over" {
  expect changed(c_full, "f(^\"s\" /,/, x = \\\n/,/)", none)
    == "f(\n  ^\"s\" /,/,\n  x = \\\n/,\n  /\n)"
}
