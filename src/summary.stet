// Shows how the rules were packed into keys, and how the keys were cut into passes.
import printf
import unicode
import ./keys { Digit }
import ./passes
import ./results { Results }

pub fn ranges_and_passes(results: Results) -> Text {
  keys = results.merit.keys
  candidates = results.merit.records.count.with_noun("candidate", "candidates")
  heading = "{candidates}, with keys of {keys.bits.with_noun("bit", "bits")}\n"
  "{heading}\n{ranges_table(results)}\n{passes_table(results.passes)}"
}

fn ranges_table(results: Results) -> Text {
  var rows: List<List<Text>> = [["rule", "from", "to", "bits"]]
  for rule, field in results.merit.keys.fields {
    from = field.span.map(span => results.written(rule, span.lowest)) else "-"
    to = field.span.map(span => results.written(rule, span.highest)) else "-"
    rows.push(["{results.rules[rule]}", from, to, "{field.width()}"])
  }

  unicode.format_table(rows, [:left, :left, :left, :right])
}

fn passes_table(digits: [Digit]) -> Text {
  if digits.is_empty() { return "no passes are needed\n" }
  var rows: List<List<Text>> = [["pass", "key bits", "counters"]]
  for i, digit in digits {
    memory = printf.format_size(passes.table_bytes(digit.width), :binary)
    rows.push(["{i + 1}", "{digit.low_bit}-{digit.low_bit + digit.width - 1}", memory])
  }

  unicode.format_table(rows, [:left, :left, :right])
}
