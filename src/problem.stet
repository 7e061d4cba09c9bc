// The reasons that a score sheet can't be ranked.
import csv
import ./mark { Mark }
import ./rule { Rule }
import ./scores { Unreadable, max_digits }

pub type Problem =
  | in_row(line: Size, RowProblem)
  | no_header
  | no_such_column(Text)
  | ambiguous_column(Text)
  | empty_term(sum: Text)
  | date_mark_on_summed(Mark)
  | no_such_label(column: Text, label: Text)
  | excludes_nobody(column: Text, label: Text)
  | other_capitals(column: Text, found: Text, named: Text)
  | column_too_wide(Text)
  | repeated_id(Text)
  | no_such_id(Text)
  | too_many_candidates

pub type RowProblem =
  | not_utf8
  | bad_csv(csv.ErrorKind)
  | swallows_rows
  | wrong_cell_count(found: Size, expected: Size)
  | blank_id
  | unreadable(column: Text, cell: Text, Unreadable)
  | unplaced_missing_score(column: Text, Rule)
  | total_too_long(sum: Text)

// One is a mistake in the command line, though it takes the header to tell.
pub fn Problem.exit_code(self) -> u8 {
  if self is :date_mark_on_summed(_) { 2 } else { 1 }
}

pub fn Problem.message(self) -> Text {
  match self {
    :in_row(line, problem) => "line {line}: {problem.message()}"
    :no_header => "the input is empty, and needs a header that names its columns"
    :no_such_column(name) => "the header has no column named '{name}'"
    :ambiguous_column(name) => "the header has more than one column named '{name}'"
    :empty_term(sum) => "the header has no column named '{sum}', and as a sum it has an empty part"
    :date_mark_on_summed(mark) => mark.mixed_kinds()
    :no_such_label(column, label) =>
      "a mark is for the label '{label}', which no row has in {column}"
    :excludes_nobody(column, label) =>
      "no row has the label '{label}' in {column}. Each --exclude takes one label, as COLUMN=LABEL"
    :other_capitals(column, found, named) => "a candidate has the label '{found}' in {column}, and an option names '{named}', which differs only in its capitals"
    :column_too_wide(name) =>
      "the scores in {name} need more than {max_digits} digits to be compared exactly"
    :repeated_id(id) => "more than one candidate has the id '{id}'"
    :no_such_id(id) => "no candidate has the id '{id}'"
    :too_many_candidates => "there are more than {Int(u32.max_value()).with_commas()} candidates"
  }
}

fn RowProblem.message(self) -> Text {
  match self {
    :not_utf8 => "it isn't UTF-8"
    :bad_csv(kind) => "{kind.message()}"
    :swallows_rows =>
      "it runs over several lines that each look like a row, so a quote may be stray"
    :wrong_cell_count(found, expected) =>
      "it has {found.with_noun("cell", "cells")}, and the header has {expected}"
    :blank_id => "the id is blank"
    :unreadable(column, cell, reason) => "{column} is '{cell}', which {complaint(reason)}"
    :unplaced_missing_score(column, rule) =>
      "{column} is missing. Say where it goes, with {rule}:missing-last or :missing-first"
    :total_too_long(sum) => "the total of {sum} has more than {max_digits} digits"
  }
}

fn complaint(reason: Unreadable) -> Text {
  match reason {
    :not_a_number => "isn't a number such as 87 or -12.25"
    :not_a_date => "isn't a date such as 2008-02-29"
    :too_many_digits => "has more than {max_digits} digits"
  }
}
