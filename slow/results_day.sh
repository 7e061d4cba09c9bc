#!/usr/bin/env bash
# Times the built program, $PROGRAM, on a results day: rank, lists and explain on 20 million
# candidates, and then some with marks and exclusions, and with a sum. Run it in an empty folder with
# 6 GB free. To try another size, set CANDIDATES.
set -eu
export LC_ALL=C
count=${CANDIDATES:-20000000}

awk -v count="$count" '
  function bell() { return (rand() + rand() + rand() + rand() - 2) * 1.73 }

  BEGIN {
    srand(1)
    print "roll,name,percentile,maths,physics,chemistry,wrong,born,category,state,gender,quota"
    split("GEN OBC SC EWS ST", categories, " ")
    split("pwd sports ncc defence pwd sports", quotas, " ")
    for (i = 0; i < count; i++) {
      ability = bell(); total = 0; scores = ""
      for (subject = 0; subject < 3; subject++) {
        score = int(30 + 14 * ability + 12 * bell())
        score = score < -25 ? -25 : score > 100 ? 100 : score
        if (rand() < 0.01) score = ""
        total += score; scores = scores score ","
      }

      sitting = int(rand() * 10)
      percentile = 100 / (1 + exp((90 - total + 1.37 * sitting) / (27 + 0.2 * sitting)))
      quota = ""
      if (rand() < 0.12) {
        first = 1 + int(rand() * 4); quota = quotas[first]
        for (more = int(rand() * 3); more > 0; more--) quota = quota ";" quotas[first + more]
      }

      printf "27%010.0f,%s,%.7f,%s%d,%d-%02d-%02d,%s,S%02d,%s,%s\n", i * 104729 % 9999999967,
        rand() < 0.02 ? "\"Sharma, Priya\"" : "Priya Rao", percentile, scores, rand() * 40,
        2007 + rand() * 4, 1 + rand() * 12, 1 + rand() * 28, categories[1 + int(rand() ^ 2 * 5)],
        rand() ^ 2 * 36, rand() < 0.56 ? "M" : "F", quota
    }
  }' > sheet.csv
ids=$(awk -F, -v step=$((count / 200)) 'NR > 1 && NR % step == 2 { print $1 }' sheet.csv)

merit() {
  TIMEFORMAT="$1: %R s"
  time "$PROGRAM" "$@" --by percentile:highest --by maths:highest:missing-last \
    --by physics:highest:missing-last --by chemistry:highest:missing-last --by wrong:lowest \
    --by born:earliest -c category -c state -c gender -c quota > "$1"
}

merit rank sheet.csv
merit lists sheet.csv
merit explain sheet.csv $ids

# Everyone is ranked, and the three commands agree on those who were explained.
[ "$(wc -l < rank)" -eq $((count + 1)) ]
awk -F, -v ids="$(echo $ids)" '
  BEGIN { wanted_count = split(ids, list, " "); for (i in list) wanted[list[i]] = 1 }
  FILENAME == "rank" && $2 in wanted { overall[$2] = $1; state[$2] = $7 }
  FILENAME == "lists" && $3 in wanted {
    if ($5 != overall[$3] || ($1 ~ /^state=/ && $2 != state[$3])) exit 1
  }
  FILENAME == "explain" && $0 in wanted { id = $0 }
  FILENAME == "explain" && index($0, "  overall: rank " overall[id] " of ") == 1 { agreed++ }
  END { if (agreed != wanted_count) exit 1 }' rank lists explain

# The same with marks and exclusions. The counts agree with both tables.
terms="--qualify percentile:min:40 --qualify maths:min:5 --qualify born:max:2010-06-01
  --qualify percentile:min:20:category=SC --exclude state=S05 --exclude quota=ncc"
echo "with marks and exclusions"
for command in rank lists counts; do merit $command sheet.csv $terms; done
[ "$(wc -l < rank)" -eq $((count + 1)) ]
grep -qx "overall,$count,$(grep -cF '(excluded)' rank),$(grep -cF '(unqualified)' rank),[0-9]*" counts
[ "$(wc -l < lists)" -eq "$(awk -F, 'NR > 2 { ranked += $5 } END { printf "%.0f", ranked + 1 }' counts)" ]

# A sum as the first rule. The top candidate has the highest total that awk finds.
echo "with a sum"
sum="--by maths+physics+chemistry:highest:missing-last"
for command in rank lists counts passes; do merit $command sheet.csv $sum; done
[ "$(wc -l < rank)" -eq $((count + 1)) ]
top=$(sed -n '2{p;q}' rank | cut -d, -f2)
merit explain sheet.csv "$top" $sum
grep -q "overall: rank 1 of $count, at the top" explain
awk -F, -v top="$top" '
  # A name may have a comma, so the columns are counted from the right.
  NR > 1 && $(NF - 8) != "" && $(NF - 7) != "" && $(NF - 6) != "" {
    total = $(NF - 8) + $(NF - 7) + $(NF - 6)
    if (total > highest) highest = total
    if ($1 == top) own = total
  }
  END { exit own != highest }' sheet.csv
