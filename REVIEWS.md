# Reviews

## 2027-01-07, at af13a9e, after sums were added
**No bug was found.**

### What was tried
- `rank`, `lists`, `counts` and `explain` against an exact model in Python, on about 17,000 generated sheets, 185 of them with 30,000 to 250,000 rows. They mixed sums, dates, blanks, ties, outliers, marks, exclusions, odd labels and ids, quotes, CR LF, files and pipes, and `--counter-memory` from 8 bytes to 64M. Every output and every exit code agreed.
- 116,000 sheets with damaged bytes, each with and without a blank line, which changes how it's read. The answers were the same, and none panicked. 1,500 sheets of up to 400,000 rows had one repeated id or one bad cell of a sum, and each refusal named the right id or line.
- Sums by hand: empty, unknown and ambiguous parts, headings with a `+`, the edges of 18 digits, 100 parts, and sums where only one column is allowed. Also no candidates, and all of them excluded.
- A sheet given twice over, reached through a link, touched or replaced by a rename during the run, and partly read from standard input. Also `merit` piped into itself, a full disk and a closed output.
- 20 million candidates with sums, which took seconds, and gave the same table from a file, from a pipe, on one core, and with 8 bytes or 1G of counters. Also 60,000 ids to explain, 30,000 exclusions, 5,000 marks, 10 million lists, and 110 million candidates with every rank checked. The limit of 4,294,967,295 is too large to try here.

### For the owner to decide
Each of these was seen, and exits with 0 and no warning. None is against README.md or NOTES.md, and most are described there.

1. **One blank cell makes a whole sum missing.** Under `--by a+b:highest:missing-last`, a candidate with 90 and a blank ranks below one with 1 and 1. That suits an absence, but if `maths+biology` are alternatives, everyone's total is missing and the rule decides nothing. It's the open question in NOTES.md.
2. **Two stray quotes can swallow candidates.** The rows `1,2,"`, `2,3,y` and `3,4,"`, with ditto marks in a column of remarks, are valid CSV for one row. Candidates 2 and 3 are then in no list, and those below them move up.
3. **A label that's spelled differently escapes `--exclude`, or a list's own mark.** With `--exclude s=absent`, a candidate marked `Absent`, or `"absent, withheld"`, is ranked. With a lower mark for `c=SC`, one in `sc` is held to the general mark. Only `counts` would show it.
4. **Labels that only look alike make two lists.** `SC`, and `SC` with a zero-width space, each have a candidate at rank 1.
5. **A sheet that was cut short is ranked as it is.** A last row `2,90,85` that's cut to `2,90,8` is ranked by a total of 98, and one that's cut to `2,90,` has a missing total.
6. **An id such as `=1+1` is printed as it is,** so a spreadsheet may run it.
7. **A tiny sheet can take all of `--counter-memory`.** Two candidates who scored 0 and 1000000000 took 4 GB and 3 s under `4G`.
