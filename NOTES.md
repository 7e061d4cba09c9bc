# Notes

## Open questions about the spec
- **What is "its memory"?** It's taken to be the counting sort's counters, on all cores together, which are the only memory that depends on the number of passes. The candidates themselves are always held in memory, and so is where each band's candidates start. That can be more than the counters: 1.2 MB for 20 million candidates under `--counter-memory 64K`. Should it count?
- **Should a small sheet get fewer counters than it's allowed?** It doesn't, since the spec asks for the fewest passes. Two candidates whose scores are 4 billion apart take 16 GB and about 20 s under `--counter-memory 16G`. The alternative is more passes when there are few candidates.
- **Does dealing candidates into bands count as a pass?** It's taken not to. Candidate numbers are first dealt into bands by the top bits of their keys, so that a core can sort a band inside its cache. Each band then goes through the passes that `passes` shows, apart from any that couldn't change its order. The keys never move: a core works from a copy of its band's.
- **Who states the rule for missing scores?** The allocator does, for each tie-break rule. There's no default: a missing score under a rule that doesn't place it stops the run.
- **Where do tied candidates go within their shared rank?** They're listed in the order of the input, which carries no merit.
- **How long may a row be?** There's no limit. So a quote that's left open, with no other after it, is only refused at the end of the sheet, and takes about twice the sheet's size in memory. A limit would refuse it early.
- **Should a sheet have to end with a line break?** It needn't, as in any CSV. So one that was cut short before the run, in its last cell or between rows, is ranked as it is. Requiring the line break would catch the first of those.
- **Are labels or ids that only look alike the same?** They aren't. An `é` that's written as one character differs from one that's written as two, and a zero-width space counts, so each spelling gets its own list. They could be merged, or refused.
- **May two of the output's names be the same?** They may. `--category rank` gives `rank`'s table two columns named `rank`, and in `lists`, the label `b=c` of column `a` looks like the label `c` of column `a=b`. Such a run could be refused.

## Rules that must always hold
1. Nobody is ranked below a candidate whom they beat on the first rule that tells the two apart.
2. Candidates who are equal under every rule share a rank, and the next rank skips: in every list, a rank is one more than the number of members who are ahead.
3. A category's list never reverses two candidates' overall order, and never makes or breaks a tie.
4. A missing score goes where its rule says. It's never taken for zero, or for any other score.
5. Every candidate is in the overall list once, and once in the list of each of their categories.
6. The rule that's shown for a candidate is the first that tells them from the person just above, in that list.
7. The sort takes the fewest passes whose counters fit in the memory allowed, and that memory never changes a rank.

## Other rules
- Spaces around a heading, an id, a score or a label are ignored, in the sheet and on the command line. That includes tabs, no-break spaces and the rest of Unicode's. Upper and lower case are different, so `OBC` and `obc` are two lists.
- Only a blank cell is missing. `NA`, `AB` and `-` are refused, like any other score that can't be read, and so are `1e3` and `1,5`.
- Two missing scores are equal, so the next rule decides between them.
- `87.5` and `87.50` are the same score, and `explain` shows the shorter form.
- Blank lines after the header are skipped, and so is a line with just `""`. A row with a blank id, or with more or fewer cells than the header, is refused. A refusal gives the line where the row starts, or the one that isn't UTF-8.
- A file has changed if its size or its time differs once it has been read. One that's renamed or replaced by a rename meanwhile is read as it was.
- A blank category cell puts a candidate in none of that column's lists, and a label that's repeated in a cell counts once.
- Lists come in the order of the `--category` options, and then by their labels' bytes. A cell's labels are printed in that order too.
- Each field takes a whole number of bits, and a pass is planned, and shown by `passes`, as a power of two of 4-byte counters. A small band needs only 2-byte ones, and cores share as many tables of those as the memory holds. `K`, `M` and `G` are powers of 1,024.
- The tables end their lines with LF, and ids and labels aren't altered to stop a spreadsheet from running them as formulas. `explain` does replace control characters.
- If the sort's answer is ever out of order or incomplete, the run stops with the code 101, and doesn't rank the page where that shows.
- A reader that closes the output early, as `head` does, ends the run quietly with the code 141.
