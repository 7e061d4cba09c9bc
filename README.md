# merit

Ranks millions of exam candidates by your own tie-break rules, overall and in any number of overlapping categories. It measures each rule's real range, packs the scores into one short key, sorts candidate numbers with a few counting passes, and gives out every rank in one sweep.

Build it with `stet release -o out/merit`. Then, in sh or bash:

    $ rules='--by total:highest --by maths:highest:missing-last --by born:earliest'
    $ out/merit rank example.csv $rules --category category --category quota
    rank,id,placed_by,category,category_rank,quota,quota_rank
    1,A2,(top),OBC,1,sports,1
    2,A5,total,GEN,1,pwd,1
    3,A1,born,GEN,2,,
    3,A4,(tie),OBC,2,,
    5,A6,maths,SC,1,,
    6,A3,maths,SC,2,pwd;sports,2;2
    7,A7,total,OBC,3,sports,3

`placed_by` is the rule that put a candidate below the one just above. `lists` prints every category's own list, where that's the member just above:

    $ out/merit lists example.csv $rules --category quota
    list,rank,id,placed_by,overall_rank
    quota=pwd,1,A5,(top),2
    quota=pwd,2,A3,maths,6
    quota=sports,1,A2,(top),1
    quota=sports,2,A3,total,6
    quota=sports,3,A7,total,7

`explain` shows the scores behind one or more candidates' places:

    $ out/merit explain example.csv A3 $rules --category quota
    A3
      overall: rank 6 of 7, below A6 by rule 2, maths:highest:missing-last (missing against 0)
      quota=pwd: rank 2 of 2, below A5 by rule 2, maths:highest:missing-last (missing against 95)
      quota=sports: rank 2 of 3, below A2 by rule 1, total:highest (280 against 291.5)

`passes` shows what was measured, and how it was sorted:

    $ out/merit passes example.csv $rules --counter-memory 64K
    7 candidates, with keys of 28 bits

    rule                        from        to          bits
    total:highest               -4          291.5         12
    maths:highest:missing-last  -2          99             7
    born:earliest               2007-12-30  2009-01-20     9

    pass  key bits  counters
    1     0-13      64.0 KiB
    2     14-27     64.0 KiB

## The sheet and the options
The sheet is UTF-8 CSV with a header on its first line. Pass `-` to read it from standard input.

| Option | Meaning |
|-|-|
| `--by COLUMN:ORDER[:MISSING]` | A rule. Each later one breaks the ties that are left. ORDER is `highest` or `lowest` for numbers, and `earliest` or `latest` for dates such as 2008-02-29. MISSING is `missing-first` or `missing-last`, and places a blank cell among those whom the earlier rules left equal. Without it, a blank cell is an error. |
| `--category COLUMN` | A column of labels, with `;` between them. Each label gets a list. It can be repeated. |
| `--id COLUMN` | The column that identifies a candidate, if it isn't the first. No two may have the same id. |
| `--counter-memory SIZE` | The most memory for the sort's counters on all cores together, 1M by default. More means fewer passes. It doesn't include the candidates themselves. |

Numbers are exact decimals. A column's numbers may have up to 18 digits once they're all written with the same number of places, and more are refused, never rounded. A sheet can have up to 4,294,967,295 candidates.

The exit code is 1 for a mistake in the sheet or an unknown id, 2 for a wrong command line or a file that can't be read or that changes while it's being read, and 3 if the output couldn't all be written. Nothing is printed unless the whole sheet is good.

## Speed
On four cores, with six rules, four category columns and 12-digit roll numbers, for 20 million candidates in a sheet of 1.4 GB:

| Command | Writes to a file | Time | Peak memory |
|-|-|-|-|
| `rank` | 1.3 GB | 2.1 s | 455 MB |
| `lists` | 3.0 GB | 3.1 s | 650 MB |
| `explain` of 200 | 0.1 MB | 1.3 s | 455 MB |

The machine was shared, and at quiet times these were nearly halved. slow/results_day.sh makes such a sheet and times them. At 110 million candidates, with the output discarded, `rank` takes 12 s and 2.4 GB, and `lists` 15 s and 3.7 GB.

It's quickest on a file rather than a pipe, with ids of up to 15 digits, no blank lines, and no quotes or spaces around the scores. Other sheets can take about three times as long, and a column with hundreds of thousands of labels longer still. If most candidates' keys start alike, as when one score is far from all the others, a run takes nearly twice the memory. More `--counter-memory` than the default doesn't help, and passes of over 20 bits are slower.

## What's proved
Each of these is about a run that gets that far. None says that a run can't stop.

**Reading a score.** A cell is a missing score if it's blank, and only then. Any other that's accepted is exactly the number or the date that it says, and keeps that value as its column moves to a finer unit. The plain reader accepts every real date, and every number of up to 18 bytes, though their column may still be too wide. For the quick readers of whole numbers, decimals and dates, the proof starts from where a cell lies in the text. Finding the cells, taking off their quotes and any spaces that aren't ASCII, and handing each to the right column are only tested.

**Measuring.** Both ends of a rule's range are somebody's score, it has a code for a missing score only if somebody lacks one, and its field has just enough bits for those codes. A sheet is refused for its size just when it has more than 4,294,967,295 candidates. These hold for the pieces that have been joined, and each joins with its own scores and cells. That every piece is joined, and only once, is only tested.

**Keys.** Each candidate's record has the code of their own score under every rule, and the number of their own cell in every category column, and none spills into another. Two candidates' codes first differ under the first rule that tells their scores apart. The lesser codes belong to the one whom that rule puts ahead, with a missing score first or last as stated. So a missing score never gets the code of a zero, or of any other score.

**Categories.** A cell is in the lists of its labels and no others, once each. Each list gets just the candidates whose cells are in it. The quick reader's tables of the cells that it has seen are only tested.

**Ranks.** These rest on the check of the sort that's described below.
- Nobody is listed below a candidate whom they beat.
- In every list, a rank is one more than the number of members who are ahead. So candidates who are equal under every rule share a rank, and the next rank skips.
- A category's list never reverses two candidates' overall order, and never makes or breaks a tie.
- Once the last page has been swept, every candidate is in the overall list once.
- The rule that's worked out for two neighbours, overall or in a category, is the first that tells them apart.
- `lists` keeps the ranks in a shorter form, and gets back exactly those that the sweep gave.

The proofs end at those ranks and rules. Putting each on its own row of the output, beside the right id, is only tested.

**Memory.** The planned passes cover each bit of the key once, and no fewer passes, of up to 32 bits each, would fit in the memory allowed. There are few enough bands for every core to have a counter for each in that memory. The tables that the cores share to sort pages fit in it together, and a larger band only gets passes whose planned counters fit. It isn't proved that dealing and a larger band's passes take no more counters than that, or that the three stages never overlap.

## What's checked on every run
The sort itself, which is dealing into bands and the counting passes, isn't proved. Its answer is checked before it's ranked: each candidate has to come after the one before, by their keys and then by the order of the input, within a page and from one page to the next, and the last page has to complete the count. The check is proved, and only one order passes it, so the memory and the number of cores can't change a rank. That a category's members come in order is checked too, and so is that a column was read for each rule and each `--category`.

If a check fails, `merit` has a bug, and stops with the exit code 101. `rank` may have printed some rows by then, so discard them.

## What's only tested
- Reading the command line, and finding the columns that it names.
- Finding the rows and cells of the CSV, cutting the sheet into pieces, noticing that it changed, and the wording of refusals.
- Reading, keeping and writing ids, and finding repeated ones.
- That the sort does find the right order, and that the sweep is given every page.
- Writing the tables and explanations, which includes the order of the lists, and picking each row's ranks and its neighbour above.

These are compared with plain versions and a slow model on generated sheets, and with `sort` and `awk` on two million candidates.
