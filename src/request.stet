// What the command line asks to have read from the sheet.
import ./dictionary { default_room }
import ./exclusion { Exclusion }
import ./list_name { Reading }
import ./mark { Mark }
import ./rule { Kind, Rule }

// The ids are in the first column unless another is named. Only tests set `dictionary_room`, so
// that a small sheet's cells are split.
pub data Request {
  id_column: Text? = none,
  rules: List<Rule>,
  category_columns: List<Text> = [],
  marks: List<Mark> = [],
  exclusions: List<Exclusion> = [],
  dictionary_room: Size = default_room,
}

pub data MarkedColumn { name: Text, kind: Kind }

// Each column that has a mark, once.
pub fn Request.marked_columns(self) -> List<MarkedColumn> {
  var columns = List<MarkedColumn>()
  for mark in @marks {
    columns.push_unique(MarkedColumn { name: mark.column, kind: mark.kind })
  }

  columns
}

// The labels whose lists have marks of their own.
pub fn Request.marked_labels(self) -> List<Reading> {
  @marks.filter_map(mark => mark.list?.among(@category_columns))
}
