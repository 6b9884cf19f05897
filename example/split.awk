# Shares a claim's amount among its repairs. The first gets the cents that are left over.
# Every item carries the claim's payee.
BEGIN { FS = "," }
{
  count = split($6, repairs, ";")
  share = int($3 / count)
  for (i = 1; i <= count; i++) {
    printf "%s,%s,%d,%s\n", $1, repairs[i], share + (i == 1 ? $3 - share * count : 0), $4
  }
}
