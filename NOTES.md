# Notes

## Rules that must always hold
1. Nobody is ranked below a candidate whom they beat on the first rule that tells the two apart. So two candidates who are both ranked in two lists stand in the same order in both, and tie in both or neither.
2. A place in a list depends only on those who are ranked in that list. A rank is one more than the number of them who are ahead, so candidates who are equal under every rule share a rank, and the next rank skips. The rule that's shown is the first that tells a candidate from the one ranked just above.
3. A candidate is ranked in a list, once, just when they belong to it, aren't excluded and meet all of its marks, however many other labels share its column. Everyone belongs to the overall list, and `rank` prints everyone once.
4. A missing score goes where its rule says, and never meets a mark. It's never taken for zero, or for any other score, even in a sum.
5. Sums are exact: two candidates whose scores add up to the same number are equal under that rule, whatever the order of its columns. A name that a heading has whole means that column, and never a sum.
6. The sort takes the fewest passes whose counters fit in the memory allowed, and that memory never changes a rank.
7. If each line of a sheet is a candidate's whole row, stray quotes never lose one silently: `rank` prints them all, or refuses the sheet. The exception is a stray quote that adds cells to the header, which loses the rows that it takes in if no ordinary row follows them.

## Other rules
- Spaces around a heading, an id, a score or a label are ignored, in the sheet and on the command line. That includes tabs, no-break spaces and the rest of Unicode's. Upper and lower case are different.
- `NA`, `AB` and `-` are refused, like any other score that can't be read, and so are `1e3` and `1,5`.
- Two missing scores are equal, so the next rule decides between them.
- `87.5` and `87.50` are the same score, and `explain` shows the shorter form.
- Blank lines after the header are skipped, and so is a line with just `""`. A row with a blank id, or with more or fewer cells than the header, is refused. A refusal gives the line where the row starts, or the one that isn't UTF-8.
- A mark's column is read for everyone who isn't excluded, even if the mark isn't for any list of theirs. A VALUE of more than 18 digits is malformed, and a column that only has marks is under the 18-digit limit too.
- A mark can't be for the overall list alone: `total:min:100:overall` exits with 2.
- `--exclude 'status=absent;withheld'` exits with 2. No label has a `;`, so it would exclude nobody, and say nothing.
- An exclusion with a `,` or an `=` is only refused once the whole sheet has been read. So a bad row is reported instead, such as the `AB` of someone whom it was meant to exclude.
- Every cell of a sum is read, even if another is blank. An empty part is refused even if a heading is empty, and a heading with a `+` in it can't be a part.
- A sum's totals are measured and limited as a column that held them would be, so 0.5 and 0.5 make 1, which needs no decimal place. Each cell may have 18 digits, and there's no limit on a summed column as a whole, or on a total partway.
- A date mark on a summed column makes it both numbers and dates, and exits with 2. That's only known once the header has been read.
- A column's name and a label may have `:` or `=` in them. A mark's column ends at the first `:min:` or `:max:` after which the rest can be read. `COLUMN=LABEL` is cut at the first `=` that leaves a `--category` for a mark, or a heading for `--exclude`.
- A label that only excluded candidates have still makes a list, which may have marks.
- The excluded count as coming last when a repeated id is named.
- In a column of freely overlapping labels, excluded rows may count towards the limit of 4,294,967,295, and past it the run stops with 101.
- `passes` counts and measures the unqualified, and shows no column that only has marks.
- A file has changed if its size or its time differs once it has been read. One that's renamed or replaced by a rename meanwhile is read as it was.
- Labels or ids that only look alike are different. An `é` that's written as one character differs from one that's written as two, and a zero-width space counts.
- A row may be of any length. So a quote that's left open, with no other after it, is only refused at the end of the sheet, and takes about twice the sheet's size in memory.
- For the rule on stray quotes, a line ends at a line feed, and an excluded candidate's row counts too. In a sheet of one column, no cell can have a line break.
- A sheet needn't end with a line break, so one that was cut short before the run is ranked as it is.
- Tied candidates are listed in the order of the input, which carries no merit.
- Two of the output's names may be the same. `--category rank` gives `rank`'s table two columns named `rank`, and the label `b=c` of column `a` looks like the label `c` of column `a=b`.
- A blank category cell puts a candidate in none of that column's lists, and a label that's repeated in a cell counts once.
- Lists come in the order of the `--category` options, and then by their labels' bytes. A cell's labels are printed in that order too.
- `--counter-memory` leaves out where each band's candidates start, which can take more than the counters. A small sheet still gets the fewest passes, so two candidates can take all of 16G.
- Dealing candidates into bands, by the top bits of their keys, doesn't count as a pass. Each band goes through the passes that `passes` shows, apart from any that couldn't change its order.
- Each field takes a whole number of bits, and a pass is planned, and shown by `passes`, as a power of two of counters. A small band needs only 2-byte ones, and cores share as many tables of those as the memory holds. `K`, `M` and `G` are powers of 1,024.
- The tables end their lines with LF, and ids and labels aren't altered to stop a spreadsheet from running them as formulas. `explain` does replace control characters.
- A reader that closes the output early, as `head` does, ends the run quietly with the code 141.
